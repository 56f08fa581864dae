// The forms for the first run and the trial run.
import widgets/toasts
import ./bench
import ./entry { MassField, ReadingFields }
import ./figures { each_gram, grams }
import ./rotor { Refusal, Rotor }
import ./run_heading { RunHeading }
import ./stripping { needs_stripping }

// `Job.after` would refuse a change to the trial weight's mass, its hole or where it's from.
live is_trial_settled = not bench.job.checks.is_empty()

pub view FirstRun() {
  <section class="panel" aria-label="First run">
    <RunHeading
      number={1}
      title="First run"
      hint="with no weights on"
      is_done={bench.job.first.reading() is not none}
    />
    <ReadingFields
      id="first-size"
      run="First run"
      entry={bench.job.first}
      on.enter={bench.change(job => job.first = value, is_typed: true)}
    />
  </section>
}

pub view TrialRun() {
  <section class="panel" aria-label="Trial run">
    <RunHeading
      number={2}
      title="Trial run"
      hint="with one trial weight"
      is_done={bench.response is not none}
    />
    if needs_stripping(bench.job) {
      <p class="alert warning" role="alert">"Take every weight off the rotor before the trial."</p>
      if @is_trial_settled {
        <p class="note">
          "Afterward, put back the last check run's weights. The advice goes on from there."
        </p>
      }
    }
    <div class="pair">
      <MassField
        id="trial-mass"
        label="Trial weight"
        aria-label="Trial weight"
        disabled={@is_trial_settled}
        mass={bench.job.trial_mass}
        on.enter={bench.change(job => job.type_trial(value), is_typed: true)}
      />
      <TrayTrial/>
      <TrialHole/>
    </div>
    if bench.rotor.tray_trial is some(mass) {
      <p id="trial-source" class="note">"The {grams(mass)} trial weight is from the tray."</p>
    }
    <ReadingFields
      id="trial-size"
      run="Trial run"
      entry={bench.job.second}
      on.enter={bench.change(job => job.second = value, is_typed: true)}
    />
    <span id="afterward" class="caption">"Afterward, the trial weight"</span>
    <div class="segmented" role="group" aria-labelledby="afterward">
      <TrialChoice label="Comes off" stays_on={false}/>
      <TrialChoice label="Stays on" stays_on={true}/>
    </div>
    if @is_trial_settled {
      <p class="note screen-only">"Discard the check runs to change its mass or hole."</p>
    }
    if bench.response is some(response) {
      <p id="response" class="note">{each_gram(response.per_gram, bench.job.unit)}</p>
    }
  </section>
}

// The trial weight's size stays listed once the tray has run out of it, so the field can show it.
view TrayTrial() {
  live offered = bench.rotor.sizes().filter(mass => bench.rotor.in_tray(mass) > 0)
  live listed = match bench.rotor.tray_trial {
    some(mass) if not @offered.has(mass) => (@offered + [mass]).sorted()
    else => @offered
  }

  <label class="screen-only">
    "From the tray"
    <select
      id="tray-trial"
      disabled={@is_trial_settled or @offered.is_empty()}
      value={bench.rotor.tray_trial}
      on.change={if value is some(mass) { bench.change(job => job.take_tray_trial(mass)) }}
    >
      <option value="" disabled>"Not picked"</option>
      for mass in @listed key mass {
        <option value="{mass}" disabled={not @offered.has(mass)}>{grams(mass)}</option>
      }
    </select>
  </label>
}

view TrialHole() {
  <label>
    "In hole"
    <select
      id="trial-hole"
      disabled={@is_trial_settled}
      value={bench.rotor.trial_hole}
      on.change={if value is some(hole) { change_trial(rotor => rotor.move_trial(hole)) }}
    >
      <option value="" disabled>"Not chosen"</option>
      for hole, slot in bench.rotor.holes key hole {
        <option value="{hole}" disabled={slot is :blocked}>"{hole + 1}"</option>
      }
    </select>
  </label>
}

view TrialChoice(label: Str, stays_on: Bool) {
  <button
    aria-pressed={bench.rotor.keeps_trial == stays_on}
    on.click={change_trial(rotor => rotor.keep_trial(stays_on))}
  >
    {label}
  </button>
}

// Moves the trial weight, or puts it on or off, and says so if that displaces another weight.
// If a trial weight from the tray goes on in place of one of its own size, the tray gains nothing.
fn change_trial(make_change: fn(edit Rotor) fails Refusal) {
  before = copy bench.rotor
  if not bench.change(job => make_change(edit job.rotor)) { return }
  if bench.rotor.holes.find(:trial) is some(hole)
      and before.holes[hole] is :weight(mass)
      and bench.rotor.in_tray(mass) > before.in_tray(mass) {
    toasts.show("The trial weight needs that hole, so {grams(mass)} went back to the tray.")
  }
}
