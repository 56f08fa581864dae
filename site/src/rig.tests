// Balances an imaginary rotor from end to end. It shares none of the page's arithmetic: it works
// with the shaft's motion at two instants, and obeys the list of steps as a technician would.
import ./advice { suggest }
import ./job { Job }
import ./reading { Amplitude, Degrees, Direction, Entry }
import ./record { Record }
import ./rotor { Grams, Rotor, Slot }
import ./steps { Step, steps_to }

pub type Angle = Int where 0 <= it < 360
pub type Tenths = Int where 5 <= it <= 80
type Holes = Int where 3 <= it <= 16

// The rotor has a flaw of `flaw` tenths of a gram, and its vibration trails an unbalance by `lag`.
pub data Rig { flaw: Tenths, flaw_angle: Angle, lag: Angle, gain: Tenths, direction: Direction }

// This is at least half of any flaw. A trial of 3 g on a flaw of 8 g can fall just short of both
// thresholds, and is then rightly refused.
pub const trial_mass: Grams = 4.0

pub fn Rig.motion(self, holes: [Slot], turned: F64) -> F64 {
  var sum = F64(@flaw) / 10.0 * (F64(@flaw_angle + @lag) - turned).to_radians().cos()
  for hole, slot in holes {
    mass = match slot {
      :weight(mass) => mass
      :trial => trial_mass
      else => continue
    }

    angle = F64(hole * 360) / F64(holes.size) + F64(@lag) - turned
    sum += F64(mass.units) / 100.0 * angle.to_radians().cos()
  }

  sum * F64(@gain)
}

pub fn Rig.vibration(self, holes: [Slot]) -> F64 { @motion(holes, 0.0).hypot(@motion(holes, 90.0)) }

pub fn Rig.meter(self, holes: [Slot]) -> Entry {
  quarter_turn = if @direction is :with_holes { 90.0 } else { -90.0 }
  angle = @motion(holes, quarter_turn).atan2(@motion(holes, 0.0)).to_degrees()
  Entry {
    size: Amplitude.units((@vibration(holes) * 1000.0).round().to_int_clamped(0, 9_999_999)),
    angle: Degrees.units((angle * 10.0).round().to_int_clamped(-1800, 1800)),
  }
}

// It fails the test if a step can't be done with the holes and the tray as they are by then.
fn obey(steps: [Step], edit holes: List<Slot>, edit tray: List<Grams>) {
  for step in steps {
    if step.verb is :remove {
      expect holes[step.hole] == step.piece
      if step.piece is :weight(mass) { tray.push(mass) }
      holes[step.hole] = :empty
    } else {
      expect holes[step.hole] == :empty
      if step.piece is :weight(mass) {
        _ = tray.remove(tray.find(mass) else panic("not in the tray"))
      }

      holes[step.hole] = step.piece
    }
  }
}

test "the real rotor ends up as predicted" (
  rig: Rig,
  hole_count: Holes,
  trial_at: u8,
  blocked: List<u8>,
  stays_on: Bool,
) {
  var tray: List<Grams> = [0.5, 0.5, 1.0, 2.0, 2.0, 5.0]
  var rotor = Rotor(hole_count)
  for mass in tray { rotor.stock(mass, tray.count(other => other == mass)) }
  trial_hole = Int(trial_at) % hole_count
  rotor.move_trial(trial_hole)
  for hole in blocked[..min(blocked.size, 4)].map(hole => Int(hole) % hole_count) {
    if hole != trial_hole and rotor.holes[hole] is :empty { rotor.block(hole) }
  }

  var holes = copy rotor.holes
  first = rig.meter(holes)
  holes[trial_hole] = :trial
  rotor.keep_trial(stays_on)
  var job = Job { rotor, first, trial_mass, second: rig.meter(holes), direction: rig.direction }

  // The second round goes on from a check run.
  for _ in 0..2 {
    best = suggest(job).last() else panic("the trial was refused")
    obey(steps_to(best.rotor.holes, job.last_measured(), job.rotor.holes), edit holes, edit tray)
    expect holes.has(:trial) == stays_on

    // The meter rounds to a tenth of a degree, which is worth a few hundredths of a gram.
    expect rig.vibration(holes).is_near(best.vibration.size(), 0.06 * F64(rig.gain))
    job.rotor = best.rotor
    job.add_check(rig.meter(holes).reading() else panic("the meter is blank"))
  }
}

test "the next rotor of a kind ends up as predicted, with no trial of its own" (
  first_rig: Rig,
  next_flaw: Tenths,
  next_flaw_angle: Angle,
  hole_count: Holes,
  stays_on: Bool,
) {
  var rig = first_rig
  var rotor = Rotor(hole_count)
  sizes: List<Grams> = [0.5, 1.0, 2.0, 5.0]
  for mass in sizes { rotor.stock(mass, 9) }
  rotor.move_trial(1)
  var job = Job { rotor, first: rig.meter(rotor.holes), trial_mass, direction: rig.direction }
  job.rotor.keep_trial(true)
  job.second = rig.meter(job.rotor.holes)
  job.rotor.keep_trial(stays_on)

  // The second rotor borrows from the first, and the third from the second.
  for turn in 0..3 {
    best = suggest(job).last() else panic("there's no advice")
    doubt = 0.1 * F64(rig.gain)
    expect rig.motion(best.rotor.holes, 0.0).is_near(best.vibration.x, doubt)
    expect rig.motion(best.rotor.holes, 90.0).is_near(best.vibration.y, doubt)

    check = rig.meter(best.rotor.holes).reading() else panic("the meter is blank")
    job.rotor = best.rotor
    job.add_check(check)
    job.limit = check.size
    record = Record.of_job(job, "A", Clock.now()) else panic("the job can't be logged")
    record.begin_next(edit job, true)
    job.limit = none
    (rig.flaw, rig.flaw_angle) = (next_flaw, (next_flaw_angle + 100 * turn) % 360)
    job.first = rig.meter(job.rotor.holes)
  }
}
