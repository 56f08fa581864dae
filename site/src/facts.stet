// What a record shows.
import locale
import ./figures { each_gram, trimmed }
import ./meter { Meter }
import ./reading { Reading }
import ./record { Record }
import ./wording { arrangement }

pub table Fact | label: Str {
  rotor        | "Name"
  logged_at    | "Logged"
  holes        | "Holes"
  limit        | "Limit"
  first        | "First run"
  check        | "Last check run"
  weights      | "Weights"
  verdict      | "Result"
}

pub view FactOf(record: Record, fact: Fact) {
  match fact {
    :rotor => <b>{record.name}</b>
    :logged_at => "{locale.date_time(record.logged_at)}"
    :holes => "{record.check.holes.size}"
    :limit => if record.limit is some(limit) {
      "{trimmed(limit)} {record.unit.symbol}"
    } else {
      "None"
    }
    :first => "{as_measured(record.first, record)}"
    :check => "{as_measured(record.check.reading, record)}"
    :weights => "{arrangement(record.check.holes, record.trial_mass)}"
    :verdict => <Verdict record={record}/>
  }
}

view Verdict(record: Record) {
  <div>
    match record.is_balanced() {
      some(true) => <span class="badge success">"Balanced"</span>
      some(false) => <span class="badge danger">"Over the limit"</span>
      none => {}
    }
    if record.lent is some(per_gram) { <div class="note">{each_gram(per_gram, record.unit)}</div> }
  </div>
}

// The angle is as it was typed, since the record is all that's kept of it. A record has no trial
// run, so its sizes may have fewer decimals than the job showed.
fn as_measured(reading: Reading, record: Record) -> Text {
  check_size = record.check.reading.size
  meter = Meter(record.unit, record.direction, record.limit, record.first.size, [check_size])
  size = meter.size(reading.vector(record.direction))
  "{size} at {trimmed(reading.angle)}°"
}
