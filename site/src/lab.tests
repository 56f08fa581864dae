// Balances the imaginary rig over several runs, while things go wrong between them. The lab keeps
// its own account of the holes and the weights, and never asks the page what they are.
import ./advice { suggest }
import ./job { Job }
import ./meter { Meter }
import ./offers { choose, worth_offering }
import ./rig { Angle, Rig, trial_mass }
import ./rotor { Grams, HoleCount, Refusal, Rotor, Slot }
import ./steps { Step, steps_to }
import ./wording { title }

table Kind | mass: Grams {
  light    | 0.5
  medium   | 1.0
  large    | 2.0
  as_trial | trial_mass
  heavy    | 5.0
}

// Each number stands for a hole. That of `damage_used` is among those that have weights, so that it
// often matters.
type Event =
  | damage(u8)
  | damage_used(u8)
  | mend(u8)
  | buy(Kind)
  | lose(Kind)
  | switch_trial
  | sketch(u8, Kind)
  | erase(u8)

type Events = List<Event> where it.size <= 6
type Pick = Int where 0 <= it <= 3

// The flaw may shift during a round, as when a blade settles.
data Round { events: Events, picked: Pick?, new_flaw_angle: Angle? }

type Rounds = List<Round> where 2 <= it.size <= 4

// `holes` is the real rotor, and `owned` is every weight that's fit to use, wherever it is. That
// includes the trial weight if it `is_from_tray`.
data Lab {
  holes: List<Slot>,
  damaged: List<Bool>,
  owned: List<Grams>,
  trial_hole: Size,
  is_from_tray: Bool,
  stays_on: Bool = false,
}

// The size that a piece was taken from, if it came out of the tray.
fn Lab.size_of(self, piece: Slot) -> Grams? {
  match piece {
    :weight(mass) => mass
    :trial if @is_from_tray => trial_mass
    else => none
  }
}

fn Lab.fitted(self, mass: Grams) -> Int { @holes.count(slot => @size_of(slot) == mass) }

// The weights that are owned, apart from a trial weight that's to stay on.
fn Lab.spare(self) -> List<Grams> {
  var spare = copy @owned
  if @is_from_tray and @stays_on {
    _ = spare.remove(spare.find(trial_mass) else panic("the trial weight isn't owned"))
  }

  spare
}

fn Lab.owns(self, mass: Grams) -> Int { @owned.count(other => other == mass) }

fn Lab.can_hold_weight(self, hole: Size) -> Bool {
  not @damaged[hole] and not (@stays_on and hole == @trial_hole)
}

// Something happens in the lab, and the technician tells the page. The real rotor isn't touched.
fn Lab.report(edit self, event: Event, edit drawing: Rotor) {
  match event {
    :damage(number) => @damage(Int(number) % @holes.size, edit drawing)
    :damage_used(number) => if used_hole(@holes, number) is some(hole) {
      @damage(hole, edit drawing)
    }
    :mend(number) => if nth_where(@damaged, number) is some(hole) {
      @damaged[hole] = false
      drawing.clear(hole)
    }
    :buy(kind) => {
      @owned.push(kind.mass)
      drawing.stock(kind.mass, drawing.in_tray(kind.mass) + 1)
    }
    :lose(kind) => if @spare().has(kind.mass) and @owned.find(kind.mass) is some(at) {
      _ = @owned.remove(at)
      if drawing.in_tray(kind.mass) == 0 {
        drawing.clear(drawing.holes.find(:weight(kind.mass)) else panic("the page lost a weight"))
      }

      drawing.stock(kind.mass, drawing.in_tray(kind.mass) - 1)
    }
    :switch_trial => if not @damaged[@trial_hole] { @switch_trial(edit drawing) }
    :sketch(number, kind) => drawing.fit(Int(number) % @holes.size, kind.mass) catch _ { return }
    :erase(number) => if used_hole(drawing.holes, number) is some(hole) { drawing.clear(hole) }
  }
}

fn Lab.switch_trial(edit self, edit drawing: Rotor) {
  piece = Slot.weight(trial_mass)
  elsewhere = List
    .filled_by(@holes.size, hole => hole)
    .filter(hole => hole != @trial_hole and drawing.holes[hole] == piece)
  if @is_from_tray and not @stays_on and elsewhere.size == @owns(trial_mass) {
    expect drawing.keep_trial(true) fails Refusal.none_left_for_trial
    drawing.clear(elsewhere.first() else return)
  }

  @stays_on = not @stays_on
  drawing.keep_trial(@stays_on)
}

fn Lab.damage(edit self, hole: Size, edit drawing: Rotor) {
  if not @can_hold_weight(hole) { return }
  @damaged[hole] = true
  drawing.clear(hole)
  drawing.block(hole)
}

fn used_hole(holes: [Slot], number: u8) -> Size? {
  nth_where(holes.map(slot => slot is :weight(_)), number)
}

fn nth_where(flags: [Bool], number: u8) -> Size? {
  places = List.filled_by(flags.size, place => place).filter(place => flags[place])
  if places.is_empty() { none } else { places[Int(number) % places.size] }
}

// Does the steps, and returns the pieces that were moved. A step may only be done already if it's
// for a hole where the drawing differs from the real rotor.
fn Lab.follow(edit self, steps: [Step], drawn: [Slot]) -> List<Slot> {
  before = copy @holes
  var moved = List<Slot>()
  for step in steps {
    if (@holes[step.hole] == step.piece) == (step.verb is :add) {
      expect drawn[step.hole] != before[step.hole]
      continue
    }

    if step.verb is :add {
      expect @holes[step.hole] is :empty and not @damaged[step.hole]
      if @size_of(step.piece) is some(mass) { expect @fitted(mass) < @owns(mass) }
    }

    @holes[step.hole] = if step.verb is :add { step.piece } else { :empty }
    moved.push(step.piece)
  }

  moved
}

// How many weights have to come off because of their holes, and how many more for want of stock.
fn Lab.must_remove(self) -> (Int, Int) {
  var displaced = 0, surplus = 0, spare = @spare()
  for hole, slot in @holes {
    :weight(mass) = slot else continue
    if not @can_hold_weight(hole) {
      displaced += 1
    } else if spare.find(mass) is some(at) {
      _ = spare.remove(at)
    } else {
      surplus += 1
    }
  }

  (displaced, surplus)
}

fn Lab.expect_in_order(self) {
  for hole, slot in @holes {
    expect (slot is :trial) == (@stays_on and hole == @trial_hole)
    if slot is :weight(_) { expect @can_hold_weight(hole) }
    if @size_of(slot) is some(mass) { expect @fitted(mass) <= @owns(mass) }
  }
}

fn grams_in(piece: Slot) -> F64 {
  mass = if piece is :weight(weight) { weight } else { trial_mass }
  F64(mass.units) / 100.0
}

test "the advice holds when holes, the tray and the trial weight change between runs" (
  first_rig: Rig,
  hole_count: HoleCount,
  trial_at: u8,
  is_from_tray: Bool,
  rounds: Rounds,
) {
  set_time_limit(120s)
  var rig = first_rig
  var lab = Lab {
    holes: List.filled(hole_count, Slot.empty),
    damaged: List.filled(hole_count, false),
    owned: [0.5, 0.5, 1.0, 2.0, 2.0, 5.0],
    trial_hole: Int(trial_at) % hole_count,
    is_from_tray,
  }

  if is_from_tray { lab.owned.push(trial_mass) }

  var job = Job {
    rotor: Rotor(hole_count),
    first: rig.meter(lab.holes),
    trial_mass,
    direction: rig.direction,
  }

  for mass in lab.owned { job.rotor.stock(mass, lab.owns(mass)) }
  if is_from_tray { job.take_tray_trial(trial_mass) }
  job.rotor.move_trial(lab.trial_hole)
  lab.holes[lab.trial_hole] = :trial
  job.second = rig.meter(lab.holes)

  for round in rounds {
    for event in round.events { lab.report(event, edit job.rotor) }
    offers = worth_offering(suggest(job), Meter.of_job(job))
    chosen = choose(offers, round.picked.map(it => Size(it)), Meter.of_job(job))
      else panic("the trial was refused")
    (displaced, surplus) = lab.must_remove()
    last_reading = rig.vibration(lab.holes)
    moved = lab.follow(
      steps_to(chosen.rotor.holes, job.last_measured(), job.rotor.holes),
      job.rotor.holes,
    )
    lab.expect_in_order()

    // The suggestion's title counts the weights that are moved by choice.
    by_choice = moved.count(piece => piece is :weight(_)) - displaced - surplus
    expect by_choice == chosen.changes or (surplus > 0 and by_choice < chosen.changes)

    // After a check run, the title says if there's work even though none of it is by choice.
    if chosen.changes == 0 and not job.checks.is_empty() {
      expect title(chosen, job.checks.last())
        == if moved.is_empty() { "No changes" } else { "Required only" }
    }

    // The meter rounds to a tenth of a degree. That's worth up to 0.1% of the last reading, and
    // through the trial, up to 0.5% of each gram that's been moved since.
    var doubt = 0.002 + 0.001 * last_reading
    for piece in moved { doubt += 0.005 * grams_in(piece) * F64(rig.gain) }
    expect rig.motion(lab.holes, 0.0).is_near(chosen.vibration.x, doubt)
    expect rig.motion(lab.holes, 90.0).is_near(chosen.vibration.y, doubt)

    rig.flaw_angle = round.new_flaw_angle else rig.flaw_angle
    job.rotor = chosen.rotor
    for kind in Kind.all {
      expect job.rotor.in_tray(kind.mass) == lab.owns(kind.mass) - lab.fitted(kind.mass)
    }

    job.add_check(rig.meter(lab.holes).reading() else panic("the meter is blank"))
  }
}
