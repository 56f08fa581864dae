// The list of what to add and remove, to get to a suggestion.
import ./rotor { Slot }

pub type Verb = remove | add

// `piece` is a weight or the trial weight. `is_drawn` says that the drawing already shows this
// step.
pub data Step { verb: Verb, hole: Size, piece: Slot, is_drawn: Bool }

// The real rotor may be as it was `measured` or as it's `drawn`, so the list covers both. All the
// removals come first, which frees the holes and the weights that the additions need.
pub fn steps_to(target: [Slot], measured: [Slot], drawn: [Slot]) -> List<Step> {
  require measured.size == target.size and drawn.size == target.size
  claim leads_to(target, measured, result) and leads_to(target, drawn, result)

  // Nothing is added that the target doesn't have, or removed that it does.
  claim every step in result {
    step.hole < target.size
      and step.piece.has_mass()
      and (step.verb is :add) == (target[step.hole] == step.piece)
  }

  claim every i in 1..result.size {
    if result[i].verb is :remove { result[i - 1].verb is :remove }
  }

  var steps = List<Step>()
  for hole in 0..target.size {
    (wanted, was, now) = (target[hole], measured[hole], drawn[hole])
    if was.has_mass() and was != wanted {
      steps.push(Step { verb: :remove, hole, piece: was, is_drawn: now != was })
    }

    if now.has_mass() and now != wanted and now != was {
      steps.push(Step { verb: :remove, hole, piece: now, is_drawn: false })
    }
  }

  for hole, wanted in target {
    if wanted.has_mass() and (measured[hole] != wanted or drawn[hole] != wanted) {
      steps.push(Step { verb: :add, hole, piece: wanted, is_drawn: drawn[hole] == wanted })
    }
  }

  steps
}

// Whether there's a step for every difference between `start` and the target.
spec fn leads_to(target: [Slot], start: [Slot], steps: [Step]) -> Bool {
  every hole in 0..target.size {
    if start[hole] != target[hole] {
      (if start[hole].has_mass() { has_step(steps, :remove, hole, start[hole]) })
        and (if target[hole].has_mass() { has_step(steps, :add, hole, target[hole]) })
    }
  }
}

spec fn has_step(steps: [Step], verb: Verb, hole: Int, piece: Slot) -> Bool {
  any step in steps {
    step.verb == verb and step.hole == hole and step.piece == piece
  }
}
