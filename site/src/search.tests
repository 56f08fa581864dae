import ./response { unbalance }
import ./rotor { Slot }

type SmallMass = Int where 1 <= it <= 5
type SmallCount = Int where 0 <= it <= 2
type FewHoles = Int where 3 <= it <= 7
type FewMoves = Int where 1 <= it <= 3
type Setup = stock(SmallMass, SmallCount) | fit(u8, SmallMass) | block(u8) | keep_trial

fn grams(mass: SmallMass) -> Grams { Grams.units(mass * mass * 25) }

fn set_up(hole_count: FewHoles, steps: [Setup]) -> Rotor {
  var rotor = Rotor(hole_count)
  rotor.stock(grams(2), 2)
  rotor.stock(grams(3), 1)
  for step in steps {
    _ = match step {
      :stock(mass, count) => rotor.stock(grams(mass), count)
      :fit(hole, mass) => rotor.fit(Int(hole) % hole_count, grams(mass))
      :block(hole) => rotor.block(Int(hole) % hole_count)
      :keep_trial => rotor.keep_trial(true)
    } catch _ {
      continue
    }
  }

  rotor
}

// The plain version, which tries every move in every order.
fn least_cost(rotor: Rotor, wanted: Vector, moves_left: Int) -> F64 {
  var least = wanted.size()
  if moves_left == 0 { return least }
  for hole, slot in rotor.holes {
    for mass in rotor.sizes() {
      var next = rotor, change = unbalance(mass, hole, rotor.holes.size)
      if slot == :weight(mass) {
        next.clear(hole)
        change = change.scaled(-1.0)
      } else {
        next.fit(hole, mass) catch _ { continue }
      }

      least =
        min(least, least_cost(next, wanted.minus(change), moves_left - 1) + change.size() * 0.03)
    }
  }

  least
}

// This fails if the rotor refuses a move.
fn cost_of(take rotor: Rotor, take wanted: Vector, moves: [Move]) -> F64 {
  var moved = 0.0
  for move in moves {
    change = match move {
      :remove(hole) => {
        :weight(mass) = rotor.holes[hole] else panic("there's no weight to remove")
        rotor.clear(hole)
        unbalance(mass, hole, rotor.holes.size).scaled(-1.0)
      }
      :add(hole, mass) => {
        rotor.fit(hole, mass)
        unbalance(mass, hole, rotor.holes.size)
      }
    }

    wanted = wanted.minus(change)
    moved += change.size()
  }

  wanted.size() + moved * 0.03
}

test "it does as well as trying everything" (
  hole_count: FewHoles,
  steps: List<Setup>,
  most: FewMoves,
  size: u8,
  angle: u8,
) {
  set_time_limit(120s)
  rotor = set_up(hole_count, steps)
  wanted = Vector.polar(F64(size % 40) * 0.21, F64(angle) * 37.0)
  moves = best_moves(rotor, wanted, most)
  expect moves.size <= most
  expect cost_of(rotor, wanted, moves).is_near(least_cost(rotor, wanted, most), 1e-6)
}

test "a weight is split between the neighbors of a blocked hole" {
  var rotor = Rotor(6)
  rotor.stock(2.0, 5)
  rotor.block(0)
  expect best_moves(rotor, Vector.polar(2.0, 0.0), 3) == [:add(1, 2.0), :add(5, 2.0)]
}

test "a weight is moved if the tray has no other" {
  var rotor = Rotor(4)
  rotor.stock(2.0, 1)
  rotor.fit(2, 2.0)
  expect best_moves(rotor, Vector.polar(4.0, 0.0), 3) == [:remove(2), :add(0, 2.0)]
}

test "weights that are far too heavy aren't used" {
  var rotor = Rotor(12)
  rotor.stock(50.0, 6)
  expect best_moves(rotor, Vector.polar(0.4, 10.0), 3).is_empty()
}
