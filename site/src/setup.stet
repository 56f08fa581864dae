// The settings for the rotor and the meter.
import widgets/toasts
import ./bench
import ./entry { SizeField }
import ./job { Unit }
import ./reading { Direction }
import ./rotor { HoleCount, max_holes, min_holes }

pub view Setup() {
  <section class="panel setup" aria-label="Rotor and meter">
    <h2>"Rotor and meter"</h2>
    <div class="pair">
      <label>
        "Holes"
        <select
          disabled={bench.is_borrowing}
          value={bench.rotor.holes.size}
          on.change={set_hole_count(value)}
        >
          for count in min_holes..=max_holes { <option value="{count}">"{count}"</option> }
        </select>
      </label>
      <label>
        "Angles run"
        <select
          disabled={bench.is_borrowing}
          value={bench.job.direction}
          on.change={bench.change(job => job.direction = value)}
        >
          <option value={Direction.with_holes.name}>"With holes"</option>
          <option value={Direction.against_holes.name}>"Against holes"</option>
        </select>
      </label>
      <label>
        "Unit"
        <select
          disabled={bench.is_borrowing}
          value={bench.job.unit}
          on.change={bench.change(job => job.unit = value)}
        >
          for unit in Unit.all { <option value={unit.name}>{unit.symbol}</option> }
        </select>
      </label>
      <SizeField
        label="Limit"
        aria-label="Limit"
        size={bench.job.limit}
        on.enter={bench.change(job => job.limit = value, is_typed: true)}
      />
    </div>
    if bench.is_borrowing {
      <p class="note screen-only">
        "Holes, Unit and “Angles run” are locked while the job borrows."
      </p>
    }
    <p class="note screen-only">
      "Angles run with the holes if moving the unbalance to the next hole number raises the meter's angle."
    </p>
  </section>
}

fn set_hole_count(number: Int) {
  count = HoleCount.of(number) else return
  before = copy bench.job
  if not bench.change(job => job.set_hole_count(count)) { return }
  if bench.job.second != before.second {
    toasts.show("The trial's hole is gone, so its reading was cleared. Undo brings it back.")
  } else if bench.job.checks != before.checks
      or before.rotor.holes.any(slot => slot is :blocked | :weight(_)) {
    toasts.show("The holes were cleared for the new ring. Undo brings them back.")
  }
}
