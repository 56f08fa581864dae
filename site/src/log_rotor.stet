// The button that logs the job, and the question about its name.
import ./bench
import ./example { is_example }
import ./logbook
import ./question { CancelButton, QuestionDialog }
import ./record { can_be_logged, longest_name, read_name }
import ./wording { arrangement }

pub view LogRotor() {
  if can_be_logged(bench.job) {
    <LogButton/>
  } else if is_example(bench.job) and not bench.job.checks.is_empty() {
    <p class="note screen-only">"The example can't be logged."</p>
  }
}

view LogButton() {
  <button class="screen-only" on.click={question.ask(:record_name)}>"Log this rotor"</button>
  if question.current is some(:record_name) { <NameDialog/> }
}

view NameDialog() {
  var typed = ""
  var was_refused = false
  live is_wrong = @was_refused and read_name(@typed) is none

  fn submit() {
    name = read_name(@typed) else {
      @was_refused = true
      return
    }

    if logbook.add(name) { Window.focus("log") }

    // Logging doesn't change the job, so nothing else would close this question.
    question.close()
  }

  check = bench.job.checks.last() else return

  <QuestionDialog label="Name the record">
    <h2>"Log this rotor"</h2>
    <p>
      "Its last check run read {bench.meter.measured(check.reading)}, "
      "with {arrangement(check.holes, bench.job.trial_mass)}."
    </p>
    <form style.margin-top="12px" on.submit={submit()}>
      <label>
        "Name"
        <input aria-label="Name" autocomplete="off" aria-invalid={@is_wrong} value={edit @typed}/>
        if @is_wrong {
          <small class="danger" role="alert">"A name has 1 to {longest_name} characters."</small>
        }
      </label>
      <footer>
        <CancelButton/>
        <button class="primary">"Log it"</button>
      </footer>
    </form>
  </QuestionDialog>
}
