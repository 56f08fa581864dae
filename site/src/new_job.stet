// Starting on another rotor.
import icons { Icon }
import widgets/dialog
import ./bench
import ./example { is_example }
import ./plan
import ./record { Record }
import ./which_weights { WhichWeights }

// The record that the next job will borrow from, once the questions are answered.
var lender: Record? = none

live fitted = bench.rotor.sizes().sum(mass => bench.rotor.in_use(mass))

pub fn begin(from: Record?) {
  @lender = from
  if is_example(bench.job) { return start(false) }
  if plan.differs_from_drawing { bench.ask(:weights_for_new_job) } else { see_to_weights() }
}

fn see_to_weights() {
  if @fitted > 0 { bench.ask(:where_weights_go) } else { start(false) }
}

fn start(leaves_weights: Bool) {
  bench.close_question()
  bench.start_over(leaves_weights, @lender)
  Window.focus("first-size")
}

pub view NewJob() {
  <button on.click={begin(none)}>
    <Icon class="wide-only" name={icons.plus}/>"New job"
  </button>
  if bench.question is some(:weights_for_new_job) {
    <WhichWeights on.settle={see_to_weights()}/>
  }
  if bench.question is some(:where_weights_go) {
    <dialog.Dialog aria-label="New job" on.close={bench.close_question()}>
      <h2>"What happens to the weights?"</h2>
      <p>
        "This rotor has {@fitted.with_noun("weight", "weights")} from the tray. Any that stay on it can't be suggested for the next one."
      </p>
      <footer>
        <button class="ghost" on.click={bench.close_question()}>"Cancel"</button>
        <button on.click={start(false)}>"Back in the tray"</button>
        <button class="primary" on.click={start(true)}>"Stay on the rotor"</button>
      </footer>
    </dialog.Dialog>
  }
}
