// A trial only shows what its own weight did if no other is on the rotor. This is the rule for when
// step 2 warns to take every weight off.
import ./job { Job }
import ./rotor { Slot }

// The warning shows while the job lacks a trial, if other weights may be bolted on.
pub fn needs_stripping(job: Job) -> Bool {
  lacks_trial = job.trial_mass is none or job.second.reading() is none
  lacks_trial and (job.has_standing_warning or has_other_weights(job))
}

// Returns the drawing's weights to the tray, and drops the check runs. The real weights don't come
// off with that, so a warning that was due now stands for the rest of the job. `must_warn` makes it
// stand even if the job knows of no weights. Only ceasing to borrow asks for that. A caller that
// also clears the trial does that first, since no warning is due while the job has one.
pub fn forget_weights(edit job: Job, must_warn: Bool = false) {
  claim job.checks.is_empty()
  claim job.rotor.has_setup_of(old job.rotor) and job.rotor.has_stripped_holes_of(old job.rotor)
  claim job.has_standing_warning
    == (old job.has_standing_warning or needs_stripping(old job) or must_warn)

  if needs_stripping(job) or must_warn { job.has_standing_warning = true }
  job.rotor.strip()
  job.checks = []
}

// Whether the drawing or any check run has a weight besides the trial weight.
pub fn has_other_weights(job: Job) -> Bool {
  claim result
    == ((any slot in job.rotor.holes { slot is :weight(_) }) or any check in job.checks {
      any slot in check.holes { slot is :weight(_) }
    })

  has_weight(job.rotor.holes) or job.checks.any(check => has_weight(check.holes))
}

fn has_weight(holes: [Slot]) -> Bool { holes.any(slot => slot is :weight(_)) }
