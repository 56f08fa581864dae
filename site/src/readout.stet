// The predicted vibration in figures, and as the trace that an oscilloscope would show.
import ./bench
import ./figures { trimmed }
import ./rotor { Slot }
import ./vector { Vector }

pub view Readout(holes: List<Slot>, is_preview: Bool) {
  <section class="panel readout" aria-label="Predicted vibration">
    <h2>
      if is_preview { "If you put it there" } else { "Predicted vibration" }
    </h2>
    if bench.response is some(response) and bench.job.first.reading() is some(first) {
      <Prediction before={first.vector(bench.job.direction)} now={response.predict(holes)}/>
    } else if bench.finding is :in_doubt {
      <p class="waiting">"There's no prediction while a check run is stray."</p>
    } else if bench.is_borrowing {
      <p class="waiting">"There's no prediction until the first run is in."</p>
    } else {
      <p class="waiting">"There's no prediction until a trial has shown how the rotor responds."</p>
    }
  </section>
}

view Prediction(before: Vector, now: Vector) {
  live is_within = bench.meter.is_within_limit(now)

  <div class="prediction" class.within={@is_within}>
    <p id="predicted" role="status">
      <strong>{bench.meter.number(now)}</strong>
      " {bench.meter.unit}"
      if bench.meter.angle(now) is some(angle) { " at {angle}" }
    </p>
    <Trace before={before} now={now}/>
    <p class="verdict">
      <span id="comparison">{comparison(before.size(), now.size())}</span>
      if bench.job.limit is some(limit) {
        <b id="verdict">
          if @is_within { "Balanced" } else { "Over the {trimmed(limit)} limit" }
        </b>
      }
    </p>
    <ul class="legend" aria-label="Key to the dial">
      <li class="key-predicted">"Predicted"</li>
      <li class="key-bare">"No weights"</li>
      <li class="key-effect">"Each weight"</li>
      <li class="key-limit">"Limit"</li>
    </ul>
  </div>
}

fn comparison(before: F64, now: F64) -> Text {
  if before == 0.0 { return "The first run was still" }
  percent = (100.0 * (now - before) / before).round().to_int_clamped(-100, 1_000_000)
  if percent == 0 { return "Same as the first run" }
  "{percent.abs()}% {if percent < 0 { "below" } else { "above" }} the first run"
}

// Three turns of the shaft show at once. The waves have one more, so that they can scroll.
view Trace(before: Vector, now: Vector) {
  live gain = 22.0 / max(max(before.size(), now.size()), 0.001)

  <svg viewBox="0 -25 300 50" aria-hidden="true">
    <g class="waves">
      <path class="before" d={wave(before.scaled(@gain))}/>
      <path class="now" d={wave(now.scaled(@gain))}/>
    </g>
  </svg>
}

fn wave(vibration: Vector) -> Text {
  points = List.filled_by(101, step => {
    height = vibration.times(Vector.polar(1.0, -14.4 * F64(step))).x
    "{step * 4} {(-height).to_fixed(1)}"
  })

  "M {points.join(" L ")}"
}
