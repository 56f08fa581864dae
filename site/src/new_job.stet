// Starting on another rotor.
import icons { Icon }
import widgets/dialog
import ./bench
import ./example { is_example }

pub view NewJob() {
  var is_asking = false
  live fitted = bench.rotor.holes.count(slot => slot is :weight(_))

  fn start(leaves_weights: Bool) {
    @is_asking = false
    bench.change(job => job.start_over(leaves_weights))
    Window.focus("first-size")
  }

  <button
    on.click={
      if @fitted > 0 and not is_example(bench.job) { @is_asking = true } else { start(false) }
    }
  >
    <Icon class="wide-only" name={icons.plus}/>"New job"
  </button>
  if @is_asking {
    <dialog.Dialog aria-label="New job" on.close={@is_asking = false}>
      <h2>"What happens to the weights?"</h2>
      <p>
        "This rotor has {@fitted.with_noun("weight", "weights")} from the tray. Any that stay on it can't be suggested for the next one."
      </p>
      <footer>
        <button class="ghost" on.click={@is_asking = false}>"Cancel"</button>
        <button on.click={start(false)}>"Back in the tray"</button>
        <button class="primary" on.click={start(true)}>"Stay on the rotor"</button>
      </footer>
    </dialog.Dialog>
  }
}
