import ./response { unbalance }
import ./rotor { HoleCount }

type SmallMass = Int where 1 <= it <= 5
type SmallCount = Int where 0 <= it <= 2
type FewHoles = Int where 3 <= it <= 7
type FewMoves = Int where 1 <= it <= 3
type Setup = stock(SmallMass, SmallCount) | fit(u8, SmallMass) | block(u8) | keep_trial

fn grams(mass: SmallMass) -> Grams { Grams.units(mass * mass * 25) }

fn set_up(hole_count: HoleCount, steps: [Setup]) -> Rotor {
  var rotor = Rotor(hole_count)
  rotor.move_trial(0)
  rotor.stock(grams(2), 2)
  rotor.stock(grams(3), 1)
  for step in steps {
    _ = match step {
      :stock(mass, count) => rotor.stock(grams(mass), count)
      :fit(hole, mass) => rotor.fit(Int(hole) % hole_count, grams(mass))
      :block(hole) => rotor.block(Int(hole) % hole_count)
      :keep_trial => rotor.keep_trial(true)
    } catch _ {
      continue
    }
  }

  rotor
}

// The plain version, which tries every move in every order.
fn least_cost(rotor: Rotor, wanted: Vector, moves_left: Int) -> F64 {
  var least = wanted.size()
  if moves_left == 0 { return least }
  for hole, slot in rotor.holes {
    for mass in rotor.sizes() {
      var next = rotor, change = unbalance(mass, hole, rotor.holes.size)
      if slot == :weight(mass) {
        next.clear(hole)
        change = change.scaled(-1.0)
      } else {
        next.fit(hole, mass) catch _ { continue }
      }

      least =
        min(least, least_cost(next, wanted.minus(change), moves_left - 1) + change.size() * 0.03)
    }
  }

  least
}

// This fails if the rotor refuses a move.
fn cost_of(take rotor: Rotor, take wanted: Vector, moves: [Move]) -> F64 {
  var moved = 0.0
  for move in moves {
    change = match move {
      :remove(hole) => {
        :weight(mass) = rotor.holes[hole] else panic("there's no weight to remove")
        rotor.clear(hole)
        unbalance(mass, hole, rotor.holes.size).scaled(-1.0)
      }
      :add(hole, mass) => {
        rotor.fit(hole, mass)
        unbalance(mass, hole, rotor.holes.size)
      }
    }

    wanted = wanted.minus(change)
    moved += change.size()
  }

  wanted.size() + moved * 0.03
}

test "it does as well as trying everything" (
  hole_count: FewHoles,
  steps: List<Setup>,
  most: FewMoves,
  size: u8,
  angle: u8,
) {
  set_time_limit(120s)
  rotor = set_up(hole_count, steps)
  wanted = Vector.polar(F64(size % 40) * 0.21, F64(angle) * 37.0)
  moves = best_moves(rotor, wanted, most)
  expect moves.size <= most
  expect cost_of(rotor, wanted, moves).is_near(least_cost(rotor, wanted, most), 1e-6)
}

test "a weight is split between the neighbors of a blocked hole" {
  var rotor = Rotor(6)
  rotor.stock(2.0, 5)
  rotor.block(0)
  expect best_moves(rotor, Vector.polar(2.0, 0.0), 3) == [:add(1, 2.0), :add(5, 2.0)]
}

test "a weight is moved if the tray has no other" {
  var rotor = Rotor(4)
  rotor.stock(2.0, 1)
  rotor.fit(2, 2.0)
  expect best_moves(rotor, Vector.polar(4.0, 0.0), 3) == [:remove(2), :add(0, 2.0)]
}

test "weights that are far too heavy aren't used" {
  var rotor = Rotor(12)
  rotor.stock(50.0, 6)
  expect best_moves(rotor, Vector.polar(0.4, 10.0), 3).is_empty()
}

// A second plain version, for rotors that are too large to try every order on. It tries every set
// of up to three moves, and asks the rotor whether a set is allowed only if it would be the best.
fn least_cost_of_sets(
  rotor: Rotor,
  wanted: Vector,
  most: FewMoves,
  most_left: F64 = F64.infinity(),
) -> F64 {
  // The removals come before the additions. The first choice is to do nothing, and may be repeated.
  var choices = [Choice {}].list()
  for hole, slot in rotor.holes {
    if slot is :weight(mass) {
      choices.push(Choice(:remove(hole), unbalance(mass, hole, rotor.holes.size).scaled(-1.0)))
    }
  }

  for hole in 0..rotor.holes.size {
    for mass in rotor.sizes() {
      choices.push(Choice(:add(hole, mass), unbalance(mass, hole, rotor.holes.size)))
    }
  }

  var least = F64.infinity()
  for i in 0..if most >= 3 { choices.size } else { 1 } {
    for j in i..if most >= 2 { choices.size } else { 1 } {
      (a, b) = (choices[i], choices[j])
      left = wanted.minus(a.change).minus(b.change)
      for c in choices[j..] {
        distance = left.minus(c.change).size()
        cost = distance + a.doubt + b.doubt + c.doubt
        if cost < least
            and distance <= most_left
            and is_allowed(rotor, [a.move, b.move, c.move].filter_map(it => it)) {
          least = cost
        }
      }
    }
  }

  least
}

data Choice { move: Move? = none, change: Vector = Vector {}, doubt: F64 = 0.0 }

fn Choice.new(move: Move, change: Vector) -> Choice {
  Choice { move, change, doubt: change.size() * 0.03 }
}

fn is_allowed(take rotor: Rotor, moves: [Move]) -> Bool {
  for move in moves {
    match move {
      :remove(hole) => if rotor.holes[hole] is :weight(_) {
        rotor.clear(hole)
      } else {
        return false
      }
      :add(hole, mass) => rotor.fit(hole, mass) catch _ { return false }
    }
  }

  true
}

fn expect_best_of_sets(rotor: Rotor, wanted: Vector) {
  for most in 1..=3 {
    cost = cost_of(rotor, wanted, best_moves(rotor, wanted, most))
    expect cost.is_near(least_cost_of_sets(rotor, wanted, most), 1e-6)
  }
}

test "it does as well as trying every set of moves, on a ring of any size" (
  hole_count: HoleCount,
  steps: List<Setup>,
  size: u8,
  angle: u8,
) {
  set_time_limit(120s)
  expect_best_of_sets(set_up(hole_count, steps), Vector.polar(F64(size) * 0.07, F64(angle) * 37.0))
}

test "it does as well on the largest ring, with a full tray" {
  set_time_limit(120s)
  (size, angle) = each((0.3, 100.0), (7.7, 356.0), (41.0, 187.0))
  expect_best_of_sets(largest_rotor(), Vector.polar(size, angle))
}

test "it finds the best moves that leave little enough on the largest ring, or that there are none" {
  set_time_limit(120s)
  (size, most_left, is_possible) = each((0.3, 0.002, true), (7.7, 0.01, true), (7.7, 0.004, false))
  (rotor, wanted) = (largest_rotor(), Vector.polar(size, 100.0))
  moves = best_moves_that_suffice(rotor, wanted, 3, most_left, _ => true)
  least = least_cost_of_sets(rotor, wanted, 3, most_left: most_left)
  expect least.is_finite() == is_possible and moves.is_empty() == not is_possible
  if is_possible {
    expect cost_of(rotor, wanted, moves).is_near(least, 1e-6)
      and moves != best_moves(rotor, wanted, 3)
  }
}

fn largest_rotor() -> Rotor {
  var rotor = Rotor(48)
  masses: List<Grams> = [0.1, 0.25, 0.5, 1.0, 1.5, 2.0, 3.0, 5.0, 10.0, 20.0]
  for place, mass in masses { rotor.stock(mass, place % 3 + 1) }
  rotor.move_trial(24)
  rotor.keep_trial(true)
  for hole in [0, 13, 25] { rotor.block(hole) }
  for (hole, mass) in [(1, masses[8]), (26, masses[6]), (47, masses[2])] { rotor.fit(hole, mass) }
  rotor
}
