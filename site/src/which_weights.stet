// Someone may follow the list at the rig, and never touch the drawing. So if the two differ, this
// asks which was fitted, before the drawing is taken for the real rotor.
import ./bench
import ./plan
import ./question { CancelButton, QuestionDialog }
import ./saves
import ./wording { arrangement }

// By the time of `on.settle`, the drawing shows the real rotor.
pub view WhichWeights(on.settle) {
  // This answer changes nothing, so it has to look for another tab's saves itself. New job would
  // otherwise ask its next question about a drawing that's out of date.
  fn keep_drawing() {
    if saves.confirm_up_to_date() { on.settle() }
  }

  chosen = plan.chosen else return

  <QuestionDialog label="Which weights">
    <h2>"Which weights are on the rotor?"</h2>
    <p>"If it's neither of these, cancel and put the drawing right first."</p>
    <p><b>"Drawn: "</b>{arrangement(bench.rotor.holes, bench.job.trial_mass)}</p>
    <p><b>"Suggested: "</b>{arrangement(chosen.rotor.holes, bench.job.trial_mass)}</p>
    <footer>
      <CancelButton/>
      <button on.click={keep_drawing()}>"As drawn"</button>
      <button on.click={if plan.draw_chosen() { on.settle() }}>
        "As suggested"
      </button>
    </footer>
  </QuestionDialog>
}
