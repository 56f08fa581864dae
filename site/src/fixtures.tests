import ./example { example_job }
import ./job { Job }
import ./reading { Entry, Reading }
import ./record { Record }
import ./response { Response, find_response }
import ./rotor { Rotor }
import ./vector { Vector }

// A job that can be worked by hand. The rotor has 12 holes, and reads 4 at 0°. With 2 g in the
// fourth hole, which is at 90°, it reads 5 at 36.9°, so those 2 g added 3 at 90°. Each gram thus
// adds 1.5 in the direction of its own hole, and 2.67 g in the seventh hole would cancel the 4.
pub fn simple_job() -> Job {
  var rotor = Rotor(12)
  rotor.move_trial(3)
  rotor.stock(1.0, 2)
  rotor.stock(2.0, 1)
  Job {
    rotor,
    first: Entry { size: 4.0, angle: 0.0 },
    trial_mass: 2.0,
    second: Entry { size: 5.0, angle: 36.9 },
  }
}

// The same runs, with the example's tray, hole 10 blocked and a limit of 0.5.
pub fn small_job() -> Job {
  var rotor = example_job().rotor.emptied(12)
  rotor.move_trial(3)
  rotor.block(9)
  Job { ..simple_job(), rotor, limit: 0.5 }
}

// The small job, once 3 g in hole 7 has balanced it.
pub fn checked_job() -> Job {
  var job = small_job()
  job.rotor.fit(6, 3.0)
  job.add_check(Reading { size: 0.4, angle: 120.0 })
  job
}

pub fn record_of(job: Job) -> Record {
  Record.of_job(job, "T-7", Clock.now()) else panic("the job can't be logged")
}

// The rotor after that one, which borrows its response and reads 5 at 80°.
pub fn borrowing_job() -> Job {
  var job = checked_job()
  record_of(job).begin_next(edit job, true)
  job.first = Entry { size: 5.0, angle: 80.0 }
  job
}

pub fn response_of(job: Job) -> Response {
  :known(response) = find_response(job) else panic("the job has no response")
  response
}

pub fn is_about(vector: Vector, size: F64, degrees: F64) -> Bool {
  vector.minus(Vector.polar(size, degrees)).size() < 0.01
}
