// If three changes can meet the limit, the page has to offer some that do.
import test_tabs { BrowserTab, css, open_tab }
import ./advice { suggest }
import ./browsing {
  chosen_title, enter_check, enter_reading, listed, offer_figures, offer_labels, open_job,
}
import ./fixtures { record_of, response_of, simple_job }
import ./job { Job }
import ./meter { Meter }
import ./offers { choose, worth_offering }
import ./reading { Amplitude, Degrees, Entry, Reading }
import ./response { first_stray }
import ./rotor { Grams, Rotor, Slot }

fn open_with_another_trial(limit: Str) -> BrowserTab {
  tab = open_tab("/")
  enter_reading(tab, "Trial run", "7", "220")
  tab.type("Limit", limit)
  tab
}

test "heavier weights are offered if only they meet the limit" with test_tabs {
  tab = open_with_another_trial("0.2")
  expect offer_figures(tab) == ["1.82 mm/s", "0.46 mm/s", "0.06 mm/s"]
    and chosen_title(tab) == "3 weights"
  expect listed(tab)[1..] == ["Add 1 g to hole 6", "Add 0.25 g to hole 8", "Add 2 g to hole 16"]
  expect tab.texts(css("#outcome")) == ["That should leave 0.06 mm/s at 306°, within the limit."]
}

test "the light weights stay if they meet the limit, or if nothing does" with test_tabs {
  (limit, verdict) =
    each(("0.25", "within the limit."), ("0.05", "over the limit. Add other sizes"))
  tab = open_with_another_trial(limit)
  expect offer_figures(tab) == ["1.82 mm/s", "0.46 mm/s", "0.22 mm/s"]
    and chosen_title(tab) == "3 weights"
  expect listed(tab)[1..] == ["Add 0.5 g to hole 1", "Add 1 g to hole 2", "Add 0.25 g to hole 11"]
  expect tab.has_text(css("#outcome"), verdict)
}

test "two weights that meet the limit replace any suggestion of two or more" with test_tabs {
  var job = Job { ..simple_job(), limit: 0.3 }
  job.rotor.drop_size(2.0)
  job.rotor.stock(1.0, 1)
  job.rotor.stock(3.0, 1)
  job.rotor.stock(5.0, 1)
  tab = open_job(job)
  expect offer_labels(tab) == ["1 weight 0.50 mm/s", "2 weights 0.29 mm/s"]
  expect chosen_title(tab) == "2 weights"
  expect listed(tab)[1..] == ["Add 3 g to hole 3", "Add 5 g to hole 8"]
}

test "after a check run, a weight is swapped if that meets the limit" with test_tabs {
  tab = open_tab("/")
  tab.click("Fit on the drawing")
  enter_check(tab, "0.7", "120")
  tab.type("Limit", "0.05")
  expect offer_figures(tab) == ["0.24 mm/s", "0.07 mm/s", "0.01 mm/s"]
    and chosen_title(tab) == "3 changes"
  expect listed(tab) == ["Remove 2 g from hole 12", "Add 1 g to hole 3", "Add 3 g to hole 12"]
}

// Opposite each other, these two act as 2.5 g. That's too little gain for so much mass, unless it
// meets the limit.
fn heavy_job() -> Job {
  var job = simple_job()
  for mass in job.rotor.sizes() { job.rotor.drop_size(mass) }
  job.rotor.stock(50.0, 1)
  job.rotor.stock(52.5, 1)
  job
}

test "it only says that nothing in the tray would help if nothing meets the limit" with test_tabs {
  tab = open_job(Job { ..heavy_job(), limit: 0.24 })
  expect chosen_title(tab) == "No weights" and tab.has_text(css("#outcome"), "Nothing in the tray")
  tab.type("Limit", "0.25")
  expect listed(tab)[1..] == ["Add 50 g to hole 1", "Add 52.5 g to hole 7"]
  expect tab.has_text(css("#outcome"), "within the limit.")
}

// A gram adds 1.25, so the pair leaves 0.875, and the last bit of the arithmetic says how it shows.
test "a figure that's half way between two is judged as it's shown" {
  var job = Job { ..heavy_job(), limit: each(Amplitude(0.87), Amplitude(0.88)) }
  trial_hole = each(0..12)
  job.rotor.move_trial(trial_hole)
  job.first = Entry { size: 4.0, angle: degrees(u8(each(0..4))) }
  job.second = Entry { ..job.first, size: 1.5 }
  expect_limit_to_be_met(job, arrangements_from(job.rotor))
}

// `moved` is the mass in grams that has to be taken off or put on.
data Arrangement { holes: List<Slot>, changes: Int = 0, moved: F64 = 0.0 }

// The plain version, which puts everything in each hole in turn. It knows nothing of the search.
fn arrangements_from(start: Rotor) -> List<Arrangement> {
  contents = [Slot.empty].list() + start.sizes().map(mass => Slot.weight(mass))
  var all = [Arrangement { holes: start.holes }].list()
  for hole, was in start.holes {
    if was is :blocked | :trial { continue }
    for before in all.filter(it => it.changes < 3) {
      for slot in contents.filter(it => it != was) {
        var next = before
        next.holes[hole] = slot
        for piece in [was, slot] {
          :weight(mass) = piece else continue
          next.changes += 1
          next.moved += F64(mass.units) / 100.0
        }

        if next.changes <= 3 { all.push(next) }
      }
    }
  }

  all.filter(it => start.kit.all((mass, count) => {
    it.holes.count(slot => slot == :weight(mass) or (slot is :trial and start.tray_trial == mass))
      <= count
  }))
}

fn expect_limit_to_be_met(job: Job, arrangements: [Arrangement]) {
  (meter, response) = (Meter.of_job(job), response_of(job))
  (usual, suggestions) = (suggest(Job { ..job, limit: none }), suggest(job))
  enough = arrangements.filter(it => meter.is_within_limit(response.predict(it.holes)))
  shown = choose(worth_offering(suggestions, meter), none, meter) else panic("there's no advice")
  expect meter.is_within_limit(shown.vibration) == not enough.is_empty()
  if enough.is_empty() or usual.any(it => meter.is_within_limit(it.vibration)) {
    expect suggestions == usual
    return
  }

  expect suggestions == usual.filter(it => it.changes < shown.changes) + [shown]
  costs = enough.map(it => response.correction(it.holes).size() + 0.03 * it.moved)
  at = enough.find_where(it => it.holes == shown.rotor.holes) else panic("it can't be built")
  expect shown.changes == enough[at].changes and costs.all(cost => costs[at] <= cost + 1e-6)
}

type FewHoles = Int where 4 <= it <= 9
type Kind = Int where 0 <= it <= 4
type Count = Int where 0 <= it <= 3

type Setup =
  | stock(Kind, Count)
  | fit(u8, Kind)
  | block(u8)
  | switch_trial
  | take_tray_trial(Kind)
  | check(u8, u8)

type Setups = List<Setup> where it.size <= 8

const masses: List<Grams> = [0.25, 1.0, 3.0, 5.0, 12.0]

// Angles are multiples of 15°, so that figures often land right on the edge of the limit.
fn degrees(number: u8) -> Degrees { Degrees.units(Int(number % 24) * 150) }

fn set_up(hole_count: FewHoles, trial_angle: u8, steps: [Setup]) -> Job {
  var job = Job { ..simple_job(), rotor: Rotor(hole_count) }
  job.second = Entry { size: 1.0, angle: degrees(trial_angle) }
  job.rotor.move_trial(1)
  after_steps(job, steps)
}

fn after_steps(take start: Job, steps: [Setup]) -> Job {
  var job = start
  hole_count = job.rotor.holes.size
  for mass in masses { job.rotor.stock(mass, 1) }
  for step in steps {
    _ = match step {
      :stock(kind, count) => job.rotor.stock(masses[kind], count)
      :fit(hole, kind) => job.rotor.fit(Int(hole) % hole_count, masses[kind])
      :block(hole) => job.rotor.block(Int(hole) % hole_count)
      :switch_trial => job.rotor.keep_trial(not job.rotor.keeps_trial)
      :take_tray_trial(kind) => job.take_tray_trial(masses[kind])
      :check(size, angle) =>
        job.add_check(Reading { size: Amplitude.units(Int(size) * 30), angle: degrees(angle) })
    } catch _ {
      continue
    }
  }

  job
}

test "the best arrangement that meets the limit is offered, if the usual ones don't" (
  hole_count: FewHoles,
  trial_angle: u8,
  steps: Setups,
) {
  set_time_limit(120s)
  expect_closest_limits_to_be_met(set_up(hole_count, trial_angle, steps))
}

test "a job that borrows meets the limit in the same way" (
  hole_count: FewHoles,
  trial_angle: u8,
  steps: Setups,
) {
  set_time_limit(120s)
  var job = Job { ..set_up(hole_count, trial_angle, []), limit: 4.0 }
  job.add_check(Reading { size: 4.0, angle: 0.0 })
  record_of(job).begin_next(edit job, false)
  (job.first, job.limit) = (Entry { size: 7.0, angle: 45.0 }, none)

  // A job that borrows has no trial weight, and no advice until its stray runs are gone.
  job = after_steps(job, steps.filter(step => not (step is :switch_trial | :take_tray_trial(_))))
  while first_stray(job) is some(index) { _ = job.checks.remove(index) }
  expect_closest_limits_to_be_met(job)
}

fn expect_closest_limits_to_be_met(job: Job) {
  arrangements = arrangements_from(suggest(job)[0].rotor)
  response = response_of(job)
  sizes = arrangements.map(it => response.predict(it.holes).size()).sorted()

  // The limits are just to either side of the closest few.
  for size in sizes[..min(sizes.size, 3)] {
    for hundredths in [(size * 100.0).floor(), (size * 100.0).ceil()] {
      limit = Amplitude.units(hundredths.to_int_clamped(0, 99_999) * 10)
      expect_limit_to_be_met(Job { ..job, limit }, arrangements)
    }
  }
}
