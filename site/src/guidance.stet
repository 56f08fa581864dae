// What to do next: enter a reading, run another trial, or fit some weights.
import ./bench
import ./borrowed { run_a_trial }
import ./figures { grams }
import ./reading { least_change_percent, least_turn_degrees }
import ./stripping { has_other_weights }
import ./suggestions { Suggestions }

pub view Guidance() {
  match bench.finding {
    :incomplete => <MissingReading/>
    :weak_trial => <WeakTrial/>
    :in_doubt => <InDoubt/>
    :known(response) => {
      if bench.stray is not none { <StrayWarning/> }
      <Suggestions response={response}/>
    }
  }
}

view StrayWarning() {
  <section id="stray" class="panel weak">
    <h2 role="alert">"A check run was far from its prediction"</h2>
    <p>
      "Before you follow these suggestions, check the holes that the weights are in, the speed, and “Angles run”."
    </p>
  </section>
}

view InDoubt() {
  index = bench.stray else return
  reading = bench.meter.measured(bench.job.checks[index].reading)

  <section id="in-doubt" class="panel weak">
    <h2 role="alert">"The borrowed response may be wrong"</h2>
    <p>
      "The check run of {reading} was far from its prediction. Run a trial on this rotor, or discard that run if it was a mistake. "
      "For a trial, all the weights have to come off."
    </p>
    <button class="primary screen-only" on.click={run_a_trial()}>"Run a trial instead"</button>
    <button class="screen-only" on.click={bench.change(job => _ = job.checks.remove(index))}>
      "Discard that run"
    </button>
  </section>
}

view MissingReading() {
  <section class="panel">
    if bench.job.first.reading() is none {
      <h2>"Start with a first run"</h2>
      <p>"Run the rotor with no weights on, and enter the size and angle of its vibration."</p>
      <button on.click={Window.focus("first-size")}>"Enter the first run"</button>
    } else if bench.job.trial_mass is not none and bench.rotor.trial_hole is none {
      <h2>"The trial's hole is missing"</h2>
      <p>"Say which hole the trial weight was in for its run. All the advice depends on that."</p>
      <button on.click={Window.focus("trial-hole")}>"Choose the hole"</button>
    } else {
      <h2>"Now fit a trial weight"</h2>
      <p>
        "Bolt one weight into any hole, and run the rotor at the same speed. Enter the weight's mass and hole, and the new reading."
      </p>
      <button
        on.click={Window.focus(
          if bench.job.trial_mass is none { "trial-mass" } else { "trial-size" }
        )}
      >
        "Enter the trial run"
      </button>
    }
  </section>
}

view WeakTrial() {
  fn start_another() {
    bench.change(job => job.strip_for_another_trial())
    Window.focus("trial-mass")
  }

  <section class="panel weak">
    <h2 role="alert">"The trial barely changed the reading"</h2>
    <p>
      "Advice from so small a change could make the vibration worse. The size has to change by "
      "{least_change_percent}%, or the angle by {least_turn_degrees}°."
    </p>
    if has_other_weights(bench.job) {
      <p>"Take every weight off the rotor, and run again with a heavier trial weight."</p>
    } else if bench.job.trial_mass is some(mass) {
      <p>"Take the {grams(mass)} off, and run again with a heavier trial weight."</p>
    }
    <button class="primary" on.click={start_another()}>"Enter another trial"</button>
  </section>
}
