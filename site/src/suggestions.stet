// The suggestions, and the list of what to add and remove for the chosen one.
import icons { Icon }
import widgets/tabs
import ./advice { Suggestion }
import ./bench
import ./piece { Piece }
import ./plan
import ./response { Response }
import ./steps { Step }
import ./wording { ideal_weight, instruction, piece_name, title }

pub view Suggestions(response: Response) {
  chosen = plan.chosen else return

  <section class="panel" aria-label="Suggestions">
    <h2>"Suggestions"</h2>
    <tabs.Tabs
      id="offers"
      class="offers"
      aria-label="Suggestions"
      items={plan.choices.map(offer => offer.changes)}
      selected={chosen.changes}
      on.select={plan.pick(value)}
    >
      view label(changes) {
        if plan.choices.first_where(offer => offer.changes == changes) is some(offer) {
          <Offer offer={offer}/>
        }
      }
    </tabs.Tabs>
    <tabs.Panel id="offers" class="details">
      <StepList/>
      <p id="outcome">{outcome(chosen)}</p>
      <button
        class="primary screen-only"
        disabled={not plan.differs_from_drawing}
        on.click={plan.draw_chosen()}
      >
        if plan.differs_from_drawing { "Fit on the drawing" } else { "The drawing matches" }
      </button>
    </tabs.Panel>
    if plan.suggestions.first() is some(start) and bench.meter.angle(start.vibration) is not none {
      <p id="ideal" class="note">
        "The exact correction is {ideal_weight(response.correction(start.rotor.holes), bench.rotor.holes.size)}."
      </p>
    }
  </section>
}

view Offer(offer: Suggestion) {
  <span class="offer">
    <b>{title(offer, bench.job.checks.last())}</b>
    " "
    <span class.success={bench.meter.is_within_limit(offer.vibration)}>
      {bench.meter.size(offer.vibration)}
    </span>
  </span>
}

view StepList() {
  <ol class="steps" aria-label="What to add or remove">
    if bench.rotor.holes.find(:trial) is some(hole)
        and not plan.to_do.any(step => step.piece is :trial) {
      <li>
        <Piece class="token" slot={:trial}/>
        <span class="words">
          "Leave {piece_name(:trial, bench.job.trial_mass)} in hole {hole + 1}"
        </span>
      </li>
    }
    for step in plan.to_do key (step.hole, instruction(step, bench.job.trial_mass)) {
      <StepRow step={step}/>
    }
  </ol>
}

// The trial weight's step is never ticked. The drawing always follows its switch, and a tick would
// suggest that someone had seen to the real one.
view StepRow(step: Step) {
  <li class.removal={step.verb is :remove}>
    <Piece class="token" slot={step.piece}/>
    <span class="words">{instruction(step, bench.job.trial_mass)}</span>
    if step.is_drawn and step.piece is not :trial {
      <small class="drawn success screen-only"><Icon name={icons.check}/>"drawn"</small>
    }
  </li>
}

fn outcome(chosen: Suggestion) -> Text {
  leaves = "That should leave {bench.meter.reading(chosen.vibration)}"
  if bench.meter.is_within_limit(chosen.vibration) { return "{leaves}, within the limit." }
  if chosen.changes == 0 {
    return "{leaves}. Nothing in the tray would reliably lower it, with the holes that are free."
  }

  if bench.job.limit is none { return "{leaves}." }
  if plan.choices.any(offer => bench.meter.is_within_limit(offer.vibration)) {
    return "{leaves}, over the limit."
  }

  "{leaves}, over the limit. Add other sizes to the tray, or fit these and go on from a check run."
}
