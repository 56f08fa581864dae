// The rotor's ring of holes, and the weights that there are to put in it. Holes count from 0 here,
// and from 1 on the page.
import json { Json }

pub const min_holes = 3
pub const max_holes = 48
pub const max_sizes = 10
pub const max_in_tray = 99

pub type HoleCount = Int where min_holes <= it <= max_holes
pub type Grams = Decimal(2) where 0.01 <= it <= 999.99, "must be from 0.01 to 999.99"
pub type TrayCount = Int where 0 <= it <= max_in_tray, "must be from 0 to 99"

// A hole has just one of these, so it can't have two weights, or a weight while it's blocked. The
// trial weight is `trial` even if it's from the tray.
pub type Slot = empty | blocked | trial | weight(Grams)
pub Slot is Json

pub type Refusal =
  | hole_is_blocked
  | hole_is_taken
  | none_left
  | none_left_for_trial
  | size_is_in_use
  | too_many_sizes
  | trial_is_settled

// `kit` says how many weights there are of each mass, on the rotor and in the tray together.
// `trial_hole` is none until someone has chosen it. `tray_trial` is the size of the kit that the
// trial weight is from, and none if it's a piece of its own.
pub type Rotor {
  pub readonly holes: List<Slot>,
  pub readonly kit: Map<Grams, Int>,
  pub readonly trial_hole: Size?,
  pub readonly keeps_trial: Bool,
  pub readonly tray_trial: Grams? = none,
}
  claim min_holes <= @holes.size <= max_holes
  claim if @trial_hole is some(hole) { hole < @holes.size }
  claim every _, count in @kit { count >= 0 }
  // The rotor never has more weights of a mass than there are.
  // allow(slow-guard): There are at most 48 holes.
  claim every slot in @holes {
    if slot is :weight(mass) { count_of(@holes, mass) <= (@kit.get(mass) else 0) }
  }
  // That's so even counting a trial weight from the tray, if it stays on.
  claim if @keeps_trial and @tray_trial is some(mass) {
    count_of(@holes, mass) < (@kit.get(mass) else 0)
  }
  // The trial weight is in its hole if it stays on, and otherwise it's nowhere on the rotor.
  claim every hole in 0..@holes.size {
    (@holes[hole] is :trial) == (@keeps_trial and hole == @trial_hole)
  }

pub Rotor is Json

pub fn Slot.has_mass(self) -> Bool {
  claim result == (self is not :empty and self is not :blocked)

  self is :trial | :weight(_)
}

// How far round the ring a hole is from the first.
pub fn hole_degrees(hole: Int, hole_count: Int) -> F64 { 360.0 * F64(hole) / F64(hole_count) }

fn count_of(holes: [Slot], mass: Grams) -> Int { holes.count(slot => slot == :weight(mass)) }

pub fn Rotor.new(hole_count: HoleCount) -> Rotor {
  Rotor {
    holes: List.filled(hole_count, Slot.empty),
    kit: Map(),
    trial_hole: none,
    keeps_trial: false,
  }
}

// An empty rotor whose tray has all of this one's weights.
pub fn Rotor.emptied(self, hole_count: HoleCount) -> Rotor {
  claim result.holes.size == hole_count and identical(result.kit, @kit)
  claim result.is_bare() and result.trial_hole is none and not result.keeps_trial
  claim result.tray_trial is none

  Rotor { ..Rotor(hole_count), kit: @kit }
}

// The same, but it has this one's trial weight too, which is yet to be given a hole.
pub fn Rotor.emptied_for_same_trial(self, hole_count: HoleCount) -> Rotor {
  Rotor { ..@emptied(hole_count), keeps_trial: @keeps_trial, tray_trial: @tray_trial }
}

// Every mass that the tray has a bin for, lightest first.
pub fn Rotor.sizes(self) -> List<Grams> {
  claim is_permutation(result, @kit.keys())
  claim every i in 1..result.size { result[i - 1] <= result[i] }

  @kit.keys().sorted()
}

// How many of the kit's weights of a mass are out of the tray. A trial weight from the tray is out
// for as long as it stays on, even before it has a hole.
pub fn Rotor.in_use(self, mass: Grams) -> Int {
  claim result
    == @holes.count(slot => slot == :weight(mass))
      + if @keeps_trial and @tray_trial == mass { 1 } else { 0 }

  count_of(@holes, mass) + if @keeps_trial and @tray_trial == mass { 1 } else { 0 }
}

pub fn Rotor.in_tray(self, mass: Grams) -> Int {
  claim result + @in_use(mass) == (@kit.get(mass) else 0)

  (@kit.get(mass) else 0) - @in_use(mass)
}

// Takes a weight from the tray, and bolts it into a hole.
pub fn Rotor.fit(edit self, hole: Size, mass: Grams) {
  require hole < @holes.size
  claim succeeds == (old @holes[hole] is :empty and old @in_tray(mass) > 0)
  claim if fails {
    identical(self, old self)
  } else {
    @has_only_changed(old self, hole, :weight(mass))
  }

  @expect_empty(hole)
  if @in_tray(mass) <= 0 { fail Refusal.none_left }
  @holes[hole] = :weight(mass)
}

pub fn Rotor.block(edit self, hole: Size) {
  require hole < @holes.size
  claim succeeds == (old @holes[hole] is :empty)
  claim if fails { identical(self, old self) } else { @has_only_changed(old self, hole, :blocked) }

  @expect_empty(hole)
  @holes[hole] = :blocked
}

// Returns a hole's weight to the tray, or unblocks it. Only `keep_trial` takes the trial weight
// off.
pub fn Rotor.clear(edit self, hole: Size) {
  require hole < @holes.size
  claim @has_only_changed(old self, hole, if old @holes[hole] is :trial { :trial } else { :empty })

  if @holes[hole] is not :trial { @holes[hole] = :empty }
}

// Returns every weight to the tray, apart from the trial weight. The blocked holes stay blocked.
pub fn Rotor.strip(edit self) {
  claim @has_setup_of(old self) and @has_stripped_holes_of(old self)

  for hole in 0..@holes.size {
    if @holes[hole] is :weight(_) { @clear(hole) }
  }
}

// Takes a hole's weight out of the kit, as when it leaves the lab on the rotor.
pub fn Rotor.give_up(edit self, hole: Size) {
  require hole < @holes.size
  claim every mass: Grams { @in_tray(mass) == (old self).in_tray(mass) }
  claim @holes.size == (old @holes).size and every other, slot in old @holes {
    @holes[other] == if other == hole and slot is :weight(_) { Slot.empty } else { slot }
  }

  claim @trial_hole == old @trial_hole and @keeps_trial == old @keeps_trial
  claim @tray_trial == old @tray_trial

  :weight(mass) = @holes[hole] else return
  @holes[hole] = :empty
  @kit[mass] = (@kit.get(mass) else panic("a weight has no bin")) - 1
}

// The same for a trial weight from the tray, if it stays on.
pub fn Rotor.give_up_trial(edit self) {
  claim every mass: Grams { @in_tray(mass) == (old self).in_tray(mass) }
  claim @holes == old @holes and not (@keeps_trial and @tray_trial is not none)

  if @keeps_trial and @tray_trial is some(mass) {
    @kit[mass] = (@kit.get(mass) else panic("the trial weight has no bin")) - 1
    @tray_trial = none
  }
}

// Makes one of the tray's weights the trial weight.
pub fn Rotor.take_tray_trial(edit self, mass: Grams) {
  claim fails == ((old self).in_tray(mass) <= 0)
  claim @tray_trial == (if fails { old @tray_trial } else { some(mass) })
  claim @differs_only_in_tray_trial(old self)

  if @in_tray(mass) <= 0 { fail Refusal.none_left }
  @tray_trial = mass
}

// Makes the trial weight a piece of its own. If it was from the tray, that one goes back.
pub fn Rotor.return_tray_trial(edit self) {
  claim succeeds and @tray_trial is none and @differs_only_in_tray_trial(old self)

  @tray_trial = none
}

// Says whether the trial weight stays on. If another weight has its hole, that goes back to the
// tray.
pub fn Rotor.keep_trial(edit self, stays_on: Bool) {
  spec in_its_hole = if old @trial_hole is some(hole) { (old @holes)[hole] } else { Slot.empty }
  spec has_run_out = not old @keeps_trial
    and old @tray_trial is some(mass)
    and (old self).in_tray(mass) <= 0
    and in_its_hole != :weight(mass)
  claim fails == (stays_on and (in_its_hole is :blocked or has_run_out))
  claim if fails { identical(self, old self) } else { @keeps_trial == stays_on }
  claim @trial_hole == old @trial_hole and @has_only_moved_trial(old self)

  if stays_on and not @keeps_trial and @tray_trial is some(mass) {
    is_in_its_hole = @trial_hole is some(hole) and @holes[hole] == :weight(mass)
    if @in_tray(mass) <= 0 and not is_in_its_hole { fail Refusal.none_left_for_trial }
  }

  if @trial_hole is some(hole) {
    if stays_on {
      if @holes[hole] is :blocked { fail Refusal.hole_is_blocked }
      @holes[hole] = :trial
    } else if @keeps_trial {
      @holes[hole] = :empty
    }
  }

  @keeps_trial = stays_on
}

// Says which hole the trial was run in. If the trial weight stays on, it displaces any weight
// there.
pub fn Rotor.move_trial(edit self, hole: Size) {
  require hole < @holes.size
  claim fails == (old @holes[hole] is :blocked)
  claim if fails { identical(self, old self) } else { @trial_hole == hole }
  claim @keeps_trial == old @keeps_trial and @has_only_moved_trial(old self)

  if @holes[hole] is :blocked { fail Refusal.hole_is_blocked }
  if @keeps_trial {
    if @trial_hole is some(before) { @holes[before] = :empty }
    @holes[hole] = :trial
  }

  @trial_hole = hole
}

// Says how many weights of a mass are lying in the tray, and adds a bin for them if there's none.
pub fn Rotor.stock(edit self, mass: Grams, count: TrayCount) {
  claim fails == (not (old @kit).has(mass) and (old @kit).size >= 10)
  claim if fails { identical(self, old self) } else { @in_tray(mass) == count }
  claim @has_only_restocked(old self, mass)

  if not @kit.has(mass) and @kit.size >= max_sizes { fail Refusal.too_many_sizes }
  @kit[mass] = @in_use(mass) + count
}

pub fn Rotor.drop_size(edit self, mass: Grams) {
  claim fails == ((old @holes).has(:weight(mass)) or (old @keeps_trial and old @tray_trial == mass))
  claim if fails { identical(self, old self) } else { not @kit.has(mass) }
  claim @has_only_restocked(old self, mass)

  if @in_use(mass) > 0 { fail Refusal.size_is_in_use }
  _ = @kit.swap_remove(mass)
}

fn Rotor.expect_empty(self, hole: Size) {
  require hole < @holes.size

  if @holes[hole] is :blocked { fail Refusal.hole_is_blocked }
  if @holes[hole] is not :empty { fail Refusal.hole_is_taken }
}

// Whether this is `before` with `slot` in one hole, and nothing else changed.
spec fn Rotor.has_only_changed(self, before: Rotor, hole: Int, slot: Slot) -> Bool {
  @has_setup_of(before) and every other in 0..@holes.size {
    @holes[other] == if other == hole { slot } else { before.holes[other] }
  }
}

// Whether the kit, the blocked holes and the other weights are as they were `before`, apart from a
// weight whose hole the trial weight now has.
spec fn Rotor.has_only_moved_trial(self, before: Rotor) -> Bool {
  identical(@kit, before.kit)
    and @tray_trial == before.tray_trial
    and @holes.size == before.holes.size
    and every hole in 0..@holes.size {
      if @holes[hole] is :trial {
        before.holes[hole] is not :blocked
      } else {
        @holes[hole] == if before.holes[hole] is :trial { Slot.empty } else { before.holes[hole] }
      }
    }
}

// Whether this is `before` with nothing changed but how many there are of one mass.
spec fn Rotor.has_only_restocked(self, before: Rotor, mass: Grams) -> Bool {
  @holes == before.holes
    and @trial_hole == before.trial_hole
    and @keeps_trial == before.keeps_trial
    and @tray_trial == before.tray_trial
    and every other: Grams { other == mass or @kit.get(other) == before.kit.get(other) }
}

// Whether the two are the same, apart from whether the trial weight is from the tray, and which.
pub spec fn Rotor.differs_only_in_tray_trial(self, other: Rotor) -> Bool {
  @holes == other.holes
    and identical(@kit, other.kit)
    and @trial_hole == other.trial_hole
    and @keeps_trial == other.keeps_trial
}

// Whether the holes are as they were `before`, less every weight but the trial weight.
pub spec fn Rotor.has_stripped_holes_of(self, before: Rotor) -> Bool {
  @holes.size == before.holes.size and every hole, slot in before.holes {
    @holes[hole] == if slot is :weight(_) { Slot.empty } else { slot }
  }
}

pub spec fn Rotor.is_bare(self) -> Bool {
  every slot in @holes { slot is :empty }
}

// Whether the two differ only in what's in their holes.
pub spec fn Rotor.has_setup_of(self, other: Rotor) -> Bool {
  @holes.size == other.holes.size
    and identical(@kit, other.kit)
    and @trial_hole == other.trial_hole
    and @keeps_trial == other.keeps_trial
    and @tray_trial == other.tray_trial
}
