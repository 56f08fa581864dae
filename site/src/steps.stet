// The list of what to add and remove, to get to a suggestion.
import ./rotor { Slot }

pub type Verb = remove | add

// `piece` is a weight or the trial weight. `is_drawn` says that the drawing already shows this
// step.
pub data Step { verb: Verb, hole: Size, piece: Slot, is_drawn: Bool }

// The real rotor may be as it was `measured` or as it's `drawn`, so the list covers both. All the
// removals come first, which frees the holes and the weights that the additions need.
pub fn steps_to(target: [Slot], measured: [Slot], drawn: [Slot]) -> List<Step> {
  require measured.size == target.size and drawn.size == target.size

  // Doing the steps in order ends at the target, and never puts two pieces in a hole.
  claim every hole, wanted in target {
    after(result, hole, measured[hole]) == piece_in(wanted)
      and after(result, hole, drawn[hole]) == piece_in(wanted)
  }

  // Nothing is added that the target doesn't have, or removed that it does.
  claim every step in result {
    step.hole < target.size
      and step.piece.has_mass()
      and (step.verb is :add) == (target[step.hole] == step.piece)
  }

  // Only what's there is removed, and only what's missing is added.
  claim every step in result {
    if step.verb is :remove {
      measured[step.hole] == step.piece or drawn[step.hole] == step.piece
    } else {
      measured[step.hole] != step.piece or drawn[step.hole] != step.piece
    }
  }

  // No step is listed twice.
  claim every later in 0..result.size {
    every earlier in 0..later {
      result[earlier].hole != result[later].hole or result[earlier].piece != result[later].piece
    }
  }

  claim every step in result {
    step.is_drawn == ((step.verb is :add) == (drawn[step.hole] == step.piece))
  }

  claim every i in 1..result.size {
    if result[i].verb is :remove { result[i - 1].verb is :remove }
  }

  var steps = List<Step>()
  for hole in 0..target.size {
    invariant has_got_to(target, measured, steps, hole, 0)
    invariant has_got_to(target, drawn, steps, hole, 0)
    invariant every step in steps { step.hole < hole }

    (wanted, was, now) = (target[hole], measured[hole], drawn[hole])
    if was.has_mass() and was != wanted {
      steps.push(Step { verb: :remove, hole, piece: was, is_drawn: now != was })
    }

    if now.has_mass() and now != wanted and now != was {
      steps.push(Step { verb: :remove, hole, piece: now, is_drawn: false })
    }
  }

  for hole, wanted in target {
    invariant has_got_to(target, measured, steps, target.size, hole)
    invariant has_got_to(target, drawn, steps, target.size, hole)
    invariant every step in steps { step.verb is :remove or step.hole < hole }

    if wanted.has_mass() and (measured[hole] != wanted or drawn[hole] != wanted) {
      steps.push(Step { verb: :add, hole, piece: wanted, is_drawn: drawn[hole] == wanted })
    }
  }

  steps
}

// What's in a hole once someone has done the steps in order, skipping any that's already done.
// It's none if they were told to add a piece while the hole had another.
spec fn after(steps: [Step], hole: Int, start: Slot) -> Slot? {
  step = steps.last() else return piece_in(start)
  slot = try after(steps[..steps.size - 1], hole, start)
  if step.hole != hole { return slot }
  match step.verb {
    :remove => if slot == step.piece { Slot.empty } else { slot }
    :add => if slot is :empty or slot == step.piece { step.piece } else { none }
  }
}

// Whether the steps clear the first `cleared` holes of what's unwanted, fill the first `filled`,
// and do nothing else.
spec fn has_got_to(
  target: [Slot],
  start: [Slot],
  steps: [Step],
  cleared: Int,
  filled: Int,
) -> Bool {
  every hole, wanted in target {
    after(steps, hole, start[hole])
      == if hole < filled {
        piece_in(wanted)
      } else if hole < cleared and start[hole] != wanted {
        Slot.empty
      } else {
        piece_in(start[hole])
      }
  }
}

// Blocking a hole is only a mark on the drawing, so it takes no step.
spec fn piece_in(slot: Slot) -> Slot {
  if slot is :blocked { :empty } else { slot }
}
