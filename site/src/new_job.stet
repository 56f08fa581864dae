// Starting on another rotor.
import icons { Icon }
import widgets/dialog
import ./bench
import ./example { is_example }
import ./plan
import ./record { Record }
import ./which_weights { WhichWeights }

type Question = which_weights | where_they_go

var asking: Question? = none

// The record that the next job will borrow from, once the questions are answered.
var lender: Record? = none

live fitted = bench.rotor.sizes().sum(mass => bench.rotor.in_use(mass))

pub fn begin(from: Record?) {
  @lender = from
  if is_example(bench.job) { return start(false) }
  if plan.differs_from_drawing { @asking = :which_weights } else { see_to_weights() }
}

fn see_to_weights() {
  if @fitted > 0 { @asking = :where_they_go } else { start(false) }
}

fn start(leaves_weights: Bool) {
  @asking = none
  bench.start_over(leaves_weights, @lender)
  Window.focus("first-size")
}

pub view NewJob() {
  <button on.click={begin(none)}>
    <Icon class="wide-only" name={icons.plus}/>"New job"
  </button>
  if @asking is some(:which_weights) {
    <WhichWeights on.settle={see_to_weights()} on.cancel={@asking = none}/>
  }
  if @asking is some(:where_they_go) {
    <dialog.Dialog aria-label="New job" on.close={@asking = none}>
      <h2>"What happens to the weights?"</h2>
      <p>
        "This rotor has {@fitted.with_noun("weight", "weights")} from the tray. Any that stay on it can't be suggested for the next one."
      </p>
      <footer>
        <button class="ghost" on.click={@asking = none}>"Cancel"</button>
        <button on.click={start(false)}>"Back in the tray"</button>
        <button class="primary" on.click={start(true)}>"Stay on the rotor"</button>
      </footer>
    </dialog.Dialog>
  }
}
