// The button that logs the job, and the question about its name.
import widgets/dialog
import ./bench
import ./example { is_example }
import ./logbook
import ./record { can_be_logged, longest_name, read_name }
import ./wording { arrangement }

pub view LogRotor() {
  if can_be_logged(bench.job) {
    <LogButton/>
  } else if is_example(bench.job) and not bench.job.checks.is_empty() {
    <p class="note screen-only">"The example can't be logged."</p>
  }
}

view LogButton() {
  <button class="screen-only" on.click={bench.ask(:record_name)}>"Log this rotor"</button>
  if bench.question is some(:record_name) { <NameDialog on.close={bench.close_question()}/> }
}

view NameDialog(on.close) {
  var typed = ""
  var was_refused = false
  live is_wrong = @was_refused and read_name(@typed) is none

  fn submit() {
    name = read_name(@typed) else {
      @was_refused = true
      return
    }

    if logbook.add(name) { Window.focus("log") }
    on.close()
  }

  check = bench.job.checks.last() else return

  <dialog.Dialog aria-label="Name the record" on.close={on.close()}>
    <h2>"Log this rotor"</h2>
    <p>
      "Its last check run read {bench.meter.measured(check.reading)}, "
      "with {arrangement(check.holes, bench.job.trial_mass)}."
    </p>
    <form style.margin-top="12px" on.submit={submit()}>
      <label>
        "Name"
        <input aria-label="Name" autocomplete="off" aria-invalid={@is_wrong} value={edit @typed}/>
        if @is_wrong {
          <small class="danger" role="alert">"A name has 1 to {longest_name} characters."</small>
        }
      </label>
      <footer>
        <button type="button" class="ghost" on.click={on.close()}>"Cancel"</button>
        <button class="primary">"Log it"</button>
      </footer>
    </form>
  </dialog.Dialog>
}
