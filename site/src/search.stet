// Looks for the few moves that best cancel an unbalance. It only proposes them. They're then made
// on a Rotor, which would refuse one that broke a rule.
import ./response { in_grams }
import ./rotor { Grams, Rotor, hole_degrees }
import ./vector { Vector }

// No weight has exactly its stamped mass or sits exactly in its place, so each gram that's moved
// counts as leaving this much unbalance. That favors light weights over heavy ones that fight.
const doubt_per_gram = 0.03

pub type Move = remove(hole: Size) | add(hole: Size, mass: Grams)

data Bin { mass: Grams, count: Int }

// `bins` is heaviest first. It and `in_holes` are as they'd be after the moves in `path`. An answer
// may leave up to `most_left` grams of unbalance.
data Search {
  directions: List<Vector>,
  in_holes: List<Occupant>,
  bins: List<Bin>,
  path: List<Move> = [],
  best: List<Move> = [],
  best_cost: F64 = F64.infinity(),
  most_left: F64,
}

// A fixed hole is blocked, or has the trial weight or one that the search has just added.
type Occupant = free | fixed | from_bin(Size)

// Returns up to `most` moves, with the removals first, that come closest to adding `wanted` grams
// of unbalance. It returns no moves if none would help.
pub fn best_moves(rotor: Rotor, wanted: Vector, most: Size) -> List<Move> {
  claim result.size <= most

  var search = Search { ..Search(rotor, F64.infinity()), best_cost: wanted.size() }
  search.try_removals(wanted, 0.0, most, 0, _ => true)
  search.best
}

// The same, but only among the moves that `is_enough` accepts, however heavy they are. It isn't
// asked about those that leave more than `most_left` grams, and passing over them keeps this quick.
pub fn best_moves_that_suffice(
  rotor: Rotor,
  wanted: Vector,
  most: Size,
  most_left: F64,
  is_enough: fn([Move]) -> Bool,
) -> List<Move> {
  claim result.size <= most

  // With this margin, it's `is_enough` that settles a close call, and not the search's rounding.
  var search = Search(rotor, most_left + 1e-9)
  search.try_removals(wanted, 0.0, most, 0, is_enough)
  search.best
}

fn Search.new(rotor: Rotor, most_left: F64) -> Search {
  masses = rotor.sizes().reversed()
  hole_count = rotor.holes.size
  Search {
    directions: List.filled_by(
      hole_count,
      hole => Vector.polar(1.0, hole_degrees(hole, hole_count)),
    ),
    in_holes: rotor.holes.map(slot => match slot {
      :empty => Occupant.free
      :blocked | :trial => Occupant.fixed
      :weight(mass) => Occupant.from_bin(masses.find(mass) else panic("a weight has no bin"))
    }),
    bins: masses.map(mass => Bin { mass, count: rotor.in_tray(mass) }),
    most_left,
  }
}

// Holes are emptied in order, from `from_hole` on, so that each set of removals is tried once.
fn Search.try_removals(
  edit self,
  wanted: Vector,
  doubt: F64,
  moves_left: Size,
  from_hole: Int,
  is_enough: fn([Move]) -> Bool,
) {
  claim @has_looked_ahead(old self, moves_left)

  if moves_left == 0 { return @keep_if_best(wanted.size(), doubt, is_enough) }

  for hole in from_hole..@in_holes.size {
    :from_bin(bin) = @in_holes[hole] else continue
    grams = in_grams(@bins[bin].mass)
    @in_holes[hole] = :free
    @bins[bin].count += 1
    @path.push(:remove(hole))
    still_wanted = wanted.plus(@directions[hole].scaled(grams))
    @try_removals(still_wanted, doubt + grams * doubt_per_gram, moves_left - 1, hole + 1, is_enough)
    _ = @path.pop()
    @bins[bin].count -= 1
    @in_holes[hole] = :from_bin(bin)
  }

  // These come last to lose a tie, since taking a weight off beats putting its twin opposite it.
  @try_additions(wanted, doubt, moves_left, 0, 0, is_enough)
}

// Weights are added heaviest first, and equal ones in the order of their holes.
fn Search.try_additions(
  edit self,
  wanted: Vector,
  doubt: F64,
  moves_left: Size,
  from_bin: Int,
  from_hole: Int,
  is_enough: fn([Move]) -> Bool,
) {
  claim @has_looked_ahead(old self, moves_left)

  distance = wanted.size()
  @keep_if_best(distance, doubt, is_enough)
  if moves_left == 0 { return }

  for bin in from_bin..@bins.size {
    grams = in_grams(@bins[bin].mass)
    more_doubt = doubt + grams * doubt_per_gram

    // The later weights are no heavier than this one, which limits how close they can all get.
    closest = max((distance - grams).abs() - F64(moves_left - 1) * grams, 0.0)
    if @bins[bin].count == 0 or closest > @most_left or closest + more_doubt >= @best_cost {
      continue
    }

    first_hole = if bin == from_bin { from_hole } else { 0 }
    for hole in first_hole..@in_holes.size {
      if @in_holes[hole] is not :free { continue }
      @in_holes[hole] = :fixed
      @bins[bin].count -= 1
      @path.push(:add(hole, @bins[bin].mass))
      still_wanted = wanted.minus(@directions[hole].scaled(grams))
      @try_additions(still_wanted, more_doubt, moves_left - 1, bin, hole + 1, is_enough)
      _ = @path.pop()
      @bins[bin].count += 1
      @in_holes[hole] = :free
    }
  }
}

fn Search.keep_if_best(edit self, left: F64, doubt: F64, is_enough: fn([Move]) -> Bool) {
  cost = left + doubt

  // Without this margin, rounding would decide between answers that are equally good.
  if cost < @best_cost - 1e-9 and left <= @most_left and is_enough(@path) {
    (@best, @best_cost) = (@path, cost)
  }
}

// Whether the search is back where it was `before`, having gone at most `moves` further.
spec fn Search.has_looked_ahead(self, before: Search, moves: Int) -> Bool {
  @path.size == before.path.size and @best.size <= max(before.best.size, @path.size + moves)
}
