// Starting on another rotor.
import icons { Icon }
import ./bench
import ./example { is_example }
import ./forms
import ./plan
import ./question { CancelButton, QuestionDialog }
import ./record { Record }
import ./which_weights { WhichWeights }

live fitted = bench.rotor.sizes().sum(mass => bench.rotor.in_use(mass))

// The new job borrows its response from `lender`, if there's one.
pub fn begin(lender: Record?) {
  if is_example(bench.job) { return start(false, lender) }
  if plan.differs_from_drawing {
    question.ask(:weights_for_new_job(lender))
  } else {
    see_to_weights(lender)
  }
}

fn see_to_weights(lender: Record?) {
  if @fitted > 0 { question.ask(:where_weights_go(lender)) } else { start(false, lender) }
}

fn start(leaves_weights: Bool, lender: Record?) {
  has_started = bench.change(job => match lender {
    some(record) => record.begin_next(edit job, leaves_weights)
    none => job.start_over(leaves_weights)
  })

  if has_started { forms.reset() }
  Window.focus("first-size")
}

pub view NewJob() {
  <button on.click={begin(none)}>
    <Icon class="wide-only" name={icons.plus}/>"New job"
  </button>
  if question.current is some(:weights_for_new_job(lender)) {
    <WhichWeights on.settle={see_to_weights(lender)}/>
  }
  if question.current is some(:where_weights_go(lender)) {
    <QuestionDialog label="New job">
      <h2>"What happens to the weights?"</h2>
      <p>
        "This rotor has {@fitted.with_noun("weight", "weights")} from the tray. Any that stay on it can't be suggested for the next one."
      </p>
      <footer>
        <CancelButton/>
        <button on.click={start(false, lender)}>"Back in the tray"</button>
        <button class="primary" on.click={start(true, lender)}>"Stay on the rotor"</button>
      </footer>
    </QuestionDialog>
  }
}
