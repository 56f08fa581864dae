// What it means to pick a piece up and put it down. Nothing leaves its place until it's put down,
// so a gesture that's interrupted has changed nothing.
import ./response { Response }
import ./rotor { Rotor, Slot }

// A weight, or a plug that blocks a hole. `from` is its hole, or none if it's from the tray.
pub data Held { piece: Slot, from: Size? = none }

// Whether the piece is still where it was picked up.
pub fn is_in_reach(rotor: Rotor, held: Held) -> Bool {
  from = held.from else return true
  rotor.holes.get(from) == held.piece
}

// The rotor as it would be with the piece in this hole.
pub fn placed(rotor: Rotor, held: Held, hole: Size) -> Rotor {
  // The piece is moved and not copied, and nothing else is disturbed.
  claim if succeeds and is_in_reach(rotor, held) {
    result.has_setup_of(rotor) and every other in 0..rotor.holes.size {
      result.holes[other]
        == if other == hole {
          held.piece
        } else if held.from == other {
          Slot.empty
        } else {
          rotor.holes[other]
        }
    }
  }

  // It's only refused by a hole that has something else, or for want of a weight in the tray.
  claim if is_in_reach(rotor, held) {
    succeeds
      == ((rotor.holes[hole] is :empty or held.from == hole)
        and (if held.from is none and held.piece is :weight(mass) { rotor.in_tray(mass) > 0 }))
  }

  var next = copy rotor
  if held.from is some(from) { next.clear(from) }
  match held.piece {
    :weight(mass) => next.fit(hole, mass)
    :blocked => next.block(hole)
    :trial | :empty => panic("only a weight or a plug can be picked up")
  }

  next
}

pub type Promise = best | helps | no_help

// For each hole, whether this piece would leave less vibration there than there is now.
pub fn promises(rotor: Rotor, held: Held, response: Response) -> List<Promise> {
  now = response.predict(rotor.holes).size()
  sizes = List.filled_by(rotor.holes.size, hole => {
    next = placed(rotor, held, hole) catch _ { return now }
    response.predict(next.holes).size()
  })

  least = sizes.min() else now
  sizes.map(size => if size > now - 1e-9 {
    Promise.no_help
  } else if size == least {
    Promise.best
  } else {
    Promise.helps
  })
}
