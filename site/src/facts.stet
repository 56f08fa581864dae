// What a record shows.
import locale
import ./figures { Meter, each_gram, trimmed }
import ./job { Job }
import ./offers { arrangement }
import ./reading { Entry, Reading }
import ./record { Record }
import ./rotor { Rotor }

pub table Fact | label: Str {
  rotor        | "Name"
  logged_at    | "Logged"
  holes        | "Holes"
  limit        | "Limit"
  first        | "First run"
  check        | "Last check run"
  weights      | "Weights"
  verdict      | "Result"
}

pub view FactOf(record: Record, fact: Fact) {
  match fact {
    :rotor => <b>{record.name}</b>
    :logged_at => "{locale.date_time(record.logged_at)}"
    :holes => "{record.check.holes.size}"
    :limit => if record.limit is some(limit) {
      "{trimmed("{limit}")} {record.unit.symbol}"
    } else {
      "None"
    }
    :first => "{as_measured(record.first, record)}"
    :check => "{as_measured(record.check.reading, record)}"
    :weights => "{arrangement(record.check.holes, job_of(record))}"
    :verdict => <Verdict record={record}/>
  }
}

view Verdict(record: Record) {
  <div>
    match record.is_balanced() {
      some(true) => <span class="badge success">"Balanced"</span>
      some(false) => <span class="badge danger">"Over the limit"</span>
      none => {}
    }
    if record.lent is some(per_gram) { <div class="note">{each_gram(per_gram, record.unit)}</div> }
  </div>
}

// The angle is as it was typed, since the record is all that's kept of it.
fn as_measured(reading: Reading, record: Record) -> Text {
  size = Meter(job_of(record)).size(reading.vector(record.direction))
  "{size} at {trimmed("{reading.angle}")}°"
}

// As much of the job as it takes to write the record's figures as the job did.
fn job_of(record: Record) -> Job {
  Job {
    rotor: Rotor(record.check.holes.size),
    first: Entry { size: record.first.size, angle: record.first.angle },
    trial_mass: record.trial_mass,
    checks: [record.check],
    limit: record.limit,
    unit: record.unit,
    direction: record.direction,
  }
}
