// The job that a first visit shows, so that there's something to try at once.
import ./job { Job }
import ./reading { Entry }
import ./rotor { Grams, Rotor, TrayCount }

const tray: List<(Grams, TrayCount)> = [(0.25, 2), (0.5, 4), (1.0, 3), (2.0, 2), (3.0, 1), (5.0, 1)]

pub fn example_job() -> Job {
  Job {
    rotor: example_rotor() catch _ { panic("the example breaks a rule") },
    first: Entry { size: 6.8, angle: 62.0 },
    trial_mass: 2.5,
    second: Entry { size: 8.2, angle: 29.0 },
    limit: 0.5,
  }
}

// Whether either reading is still the example's, which nobody should balance a real rotor by.
pub fn has_example_reading(job: Job) -> Bool {
  example = example_job()
  job.first == example.first or job.second == example.second
}

// A real rotor may match one of the readings by chance, so this takes both.
pub fn is_example(job: Job) -> Bool {
  example = example_job()
  job.first == example.first and job.second == example.second
}

fn example_rotor() -> Rotor {
  var rotor = Rotor(16)
  for (mass, count) in tray { rotor.stock(mass, count) }
  rotor.move_trial(0)
  rotor.block(4)
  rotor.block(12)
  rotor
}
