// The form for runs that are made after weights have been fitted.
import icons { Icon }
import ./bench
import ./entry { ReadingFields }
import ./job { Run }
import ./log_rotor { LogRotor }
import ./plan
import ./question
import ./reading { Entry }
import ./response { missed_prediction }
import ./rotor { Slot }
import ./run_heading { RunHeading }
import ./which_weights { WhichWeights }

pub view CheckRun() {
  // The form goes while an earlier reading is being corrected, so what's typed in it is kept here.
  var typed = Entry {}

  // A job that borrows has no trial, so there it goes with the first run.
  task forget_with_the_trial {
    run while if bench.is_borrowing {
      bench.job.first == Entry {}
    } else {
      bench.job.trial_mass is none and bench.job.second == Entry {}
    }

    @typed = Entry {}
  }

  <section class="panel check-run" aria-label="Check run">
    <RunHeading
      number={3}
      title="Check run"
      hint="with the weights as drawn"
      is_done={not bench.job.checks.is_empty()}
    />
    if not bench.job.checks.is_empty() {
      <ol class="checks" tabindex="-1">
        for index, check in bench.job.checks key index { <Recorded index={index} check={check}/> }
      </ol>
    }
    if bench.response is not none {
      <CheckForm typed={edit @typed}/>
    } else if bench.finding is not :in_doubt {
      <p class="note">"Once weights are fitted, a further run can refine the advice."</p>
    }
    <LogRotor/>
  </section>
}

view CheckForm(edit typed: Entry) {
  fn record() {
    reading = @typed.reading() else return
    if bench.change(job => job.add_check(reading)) { @typed = Entry {} }
  }

  <form
    on.submit={if plan.differs_from_drawing { question.ask(:weights_for_check) } else { record() }}
  >
    <ReadingFields id="check-size" run="Check run" entry={@typed} on.enter={@typed = value}/>
    <button class="screen-only" disabled={@typed.reading() is none}>
      "Record with {weights_on(bench.rotor.holes)}"
    </button>
  </form>
  if question.current is some(:weights_for_check) { <WhichWeights on.settle={record()}/> }
}

view Recorded(index: Size, check: Run) {
  live is_within = bench.meter.is_within_limit(check.reading.vector(bench.job.direction))

  <li>
    <div>
      <b class.success={@is_within}>{bench.meter.measured(check.reading)}</b>
      <small class="muted">" with {weights_on(check.holes)}"</small>
      if missed_prediction(bench.job, index) is some(predicted) {
        <p class="stray note">
          <span class="badge warning">"Stray"</span>
          " The prediction was {bench.meter.reading(predicted)}."
        </p>
      }
    </div>
    <button
      class="ghost icon small screen-only"
      aria-label="Discard check run {index + 1}"
      data-tip="Discard"
      on.click={bench.change(job => _ = job.checks.remove(index))}
    >
      <Icon name={icons.x}/>
    </button>
  </li>
}

fn weights_on(holes: [Slot]) -> Text {
  count = holes.count(slot => slot.has_mass())
  if count == 0 { "no weights on" } else { "{count.with_noun("weight", "weights")} on" }
}
