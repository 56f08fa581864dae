// Everything that's known about balancing one rotor. It's saved, and Undo brings it back.
import json { Json }
import ./reading { Amplitude, Direction, Entry, Reading }
import ./rotor { Grams, HoleCount, Refusal, Rotor, Slot }
import ./stripping { forget_weights, has_other_weights, needs_stripping }
import ./vector { Vector }

pub table Unit      | symbol: Str {
  mm_per_second     | "mm/s"
  inches_per_second | "in/s"
  microns           | "µm"
  mils              | "mils"
}

pub Unit is Json

// The vibration that a gram in the first hole adds.
pub type PerGram = Vector where it.size() > 0.0

// A reading, and what was on the rotor when it was taken.
pub data Run is Json { reading: Reading, holes: List<Slot> }

// A response that's borrowed from a record, with the ring and the meter that it holds for. It's a
// copy, so it outlasts the record.
pub data Loan is Json {
  name: Text,
  logged_at: Moment,
  per_gram: PerGram,
  hole_count: HoleCount,
  unit: Unit,
  direction: Direction,
}

// `first` is the reading with no weights on, and `second` is the one with only the trial weight.
// `checks` are later runs, and a vibration of up to `limit` counts as balanced. A job that has a
// `loan` has no trial at all, and keeps the loan's ring and meter. `has_standing_warning` is
// explained in stripping.stet, which alone sets it.
//
// `trial_mass` is what the arithmetic uses, wherever the trial weight came from. If that's the
// tray, `rotor.tray_trial` has the mass too, since a Rotor has to count its own weights and can't
// see the job. Keeping it only there would change the saved layout, which a tab that's still
// running an earlier page would misread. So `take_tray_trial` and `type_trial` set the two
// together.
pub data Job {
  rotor: Rotor,
  first: Entry = Entry {},
  trial_mass: Grams? = none,
  second: Entry = Entry {},
  checks: List<Run> = [],
  limit: Amplitude? = none,
  unit: Unit = :mm_per_second,
  direction: Direction = :with_holes,
  loan: Loan? = none,
  has_standing_warning: Bool = false,
}
  where checks.all(check => check.holes.size == rotor.holes.size)
    and (rotor.tray_trial is none or rotor.tray_trial == trial_mass)
    and (loan is not some(lent)
      or (lent.hole_count == rotor.holes.size
        and lent.unit == unit
        and lent.direction == direction
        and trial_mass is none
        and second == Entry {}
        and rotor.trial_hole is none
        and not rotor.keeps_trial
        and not checks.any(check => check.holes.has(:trial))))

// The field was first saved when only dropping a loan set it, and those saves still have to open.
pub Job is Json { has_standing_warning as "has_dropped_loan" }

// The job as it is after a change. A check run's record of the rotor would be wrong if the trial
// weight then became another, or had been in another hole.
pub fn Job.after(self, make_change: fn(edit Job) fails Refusal) -> Job {
  claim if succeeds and not result.checks.is_empty() {
    result.trial_mass == @trial_mass
      and result.rotor.trial_hole == @rotor.trial_hole
      and result.rotor.tray_trial == @rotor.tray_trial
  }

  var next = copy self
  make_change(edit next)
  if not next.checks.is_empty() and next.trial_weight() != @trial_weight() {
    fail Refusal.trial_is_settled
  }

  next
}

data TrialWeight { mass: Grams?, hole: Size?, is_from_tray: Bool }

fn Job.trial_weight(self) -> TrialWeight {
  TrialWeight {
    mass: @trial_mass,
    hole: @rotor.trial_hole,
    is_from_tray: @rotor.tray_trial is not none,
  }
}

// What was on the real rotor when it was last run.
pub fn Job.last_measured(self) -> List<Slot> {
  claim result.size == @rotor.holes.size
  claim if @checks.last() is some(check) {
    result == check.holes
  } else {
    every hole, slot in result {
      slot == if hole == @rotor.trial_hole { Slot.trial } else { Slot.empty }
    }
  }

  if @checks.last() is some(check) { return check.holes }
  var holes = List.filled(@rotor.holes.size, Slot.empty)
  if @rotor.trial_hole is some(hole) { holes[hole] = :trial }
  holes
}

// Records a run of the rotor as it's drawn now.
pub fn Job.add_check(edit self, reading: Reading) {
  claim @checks == old @checks + [Run { reading, holes: @rotor.holes }]
  claim identical(self, Job { ..old self, checks: @checks })

  @checks.push(Run { reading, holes: @rotor.holes })
}

// Makes one of the tray's weights the trial weight.
pub fn Job.take_tray_trial(edit self, mass: Grams) {
  claim succeeds == ((old @rotor).in_tray(mass) > 0)
  claim if fails {
    identical(self, old self)
  } else {
    @trial_mass == mass and @rotor.tray_trial == mass and @has_only_swapped_trial(old self)
  }

  var rotor = copy @rotor
  rotor.take_tray_trial(mass)
  self = Job { ..self, rotor, trial_mass: mass }
}

// Makes the trial weight a piece of its own, even if the tray has that mass.
pub fn Job.type_trial(edit self, mass: Grams?) {
  claim succeeds and @trial_mass == mass and @rotor.tray_trial is none
  claim @has_only_swapped_trial(old self)

  @rotor.return_tray_trial()
  @trial_mass = mass
}

// Forgets the trial but for its hole, and takes the other weights off the drawing. Check runs go
// too, since they may have had the old trial weight on.
pub fn Job.strip_for_another_trial(edit self) {
  claim @trial_mass is none and @second == Entry {} and @checks.is_empty()
  claim @rotor.tray_trial is none and identical(@rotor.kit, old @rotor.kit)
  claim @rotor.trial_hole == old @rotor.trial_hole and @rotor.keeps_trial == old @rotor.keeps_trial
  claim @first == old @first and @has_meter_of(old self)

  // The next trial has to be run with no other weight on, as the first run was.
  claim @rotor.has_stripped_holes_of(old @rotor)
  claim needs_stripping(self) == (old @has_standing_warning or has_other_weights(old self))

  @type_trial(none)
  @second = Entry {}
  forget_weights(edit self)
}

// The trial that follows has to be run on the bare rotor, as the first run was.
pub fn Job.stop_borrowing(edit self) {
  claim @loan is none and @checks.is_empty() and @first == old @first and @has_meter_of(old self)
  claim @trial_mass == old @trial_mass and @second == old @second
  claim @rotor.has_setup_of(old @rotor) and @rotor.has_stripped_holes_of(old @rotor)
  claim if old @loan is not none { needs_stripping(self) }

  forget_weights(edit self, must_warn: true)
  @loan = none
}

// The readings are kept, as it may only be that the count was wrong. But a trial's reading means
// nothing without its hole.
pub fn Job.set_hole_count(edit self, count: HoleCount) {
  claim succeeds and @rotor.holes.size == count
  claim @rotor.keeps_trial == old @rotor.keeps_trial and identical(@rotor.kit, old @rotor.kit)
  claim @first == old @first and @trial_mass == old @trial_mass and @has_meter_of(old self)
  claim @rotor.tray_trial == old @rotor.tray_trial

  // A trial's reading is never put down to another hole, and no hole is chosen in place of its own.
  claim if old @rotor.trial_hole is some(hole) and hole >= count {
    @rotor.trial_hole is none and @second == Entry {}
  } else {
    @rotor.trial_hole == old @rotor.trial_hole and @second == old @second
  }

  // Nothing that was in the old ring's holes is taken to be in the new one's.
  claim if count == old @rotor.holes.size {
    identical(self, old self)
  } else {
    @checks.is_empty() and every slot in @rotor.holes { slot is :empty | :trial }
  }

  // If that leaves a trial to run, the weights that were on have to come off for it.
  claim if @second.reading() is none and has_other_weights(old self) { needs_stripping(self) }

  if count == @rotor.holes.size { return }
  var rotor = @rotor.emptied_for_same_trial(count)
  if @rotor.trial_hole is some(hole) {
    if hole < count { rotor.move_trial(hole) } else { @second = Entry {} }
  }

  forget_weights(edit self)
  @rotor = rotor
}

// Begins on another rotor with the same ring of holes, the same meter and the same tray.
pub fn Job.start_over(edit self, leaves_weights: Bool) {
  claim @has_meter_of(old self) and @rotor.holes.size == old @rotor.holes.size

  // Nothing that was learned about the last rotor is used for this one.
  claim @first == Entry {} and @trial_mass is none and @second == Entry {} and @checks.is_empty()
  claim @rotor.is_bare() and @rotor.trial_hole is none and not @rotor.keeps_trial
  claim @rotor.tray_trial is none and @loan is none and not @has_standing_warning

  // The tray gets back the last rotor's weights, unless they left with it.
  claim every mass: Grams {
    @rotor.in_tray(mass)
      == (old @rotor).in_tray(mass) + if leaves_weights { 0 } else { (old @rotor).in_use(mass) }
  }

  var rotor = copy @rotor
  if leaves_weights {
    for hole in 0..rotor.holes.size { rotor.give_up(hole) }
    rotor.give_up_trial()
  }

  self = Job {
    rotor: rotor.emptied(rotor.holes.size),
    limit: @limit,
    unit: @unit,
    direction: @direction,
    loan: none,
    has_standing_warning: false,
  }
}

// Whether this is `before` with nothing changed but which weight is the trial weight.
spec fn Job.has_only_swapped_trial(self, before: Job) -> Bool {
  @rotor.differs_only_in_tray_trial(before.rotor)
    and identical(self, Job { ..before, rotor: @rotor, trial_mass: @trial_mass })
}

// Whether the two read the meter in the same way, and have the same limit.
spec fn Job.has_meter_of(self, other: Job) -> Bool {
  @direction == other.direction and @unit == other.unit and @limit == other.limit
}
