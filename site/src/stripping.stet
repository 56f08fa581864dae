// A trial only shows what its own weight did if no other is on the rotor. This is the rule for when
// step 2 warns to take every weight off.
import ./job { Job }
import ./rotor { Slot }

// The warning shows while the job lacks a trial, if other weights may be bolted on.
pub fn needs_stripping(job: Job) -> Bool {
  lacks_trial = job.trial_mass is none or job.second.reading() is none
  lacks_trial and (job.has_standing_warning or has_other_weights(job))
}

// Returns the drawing's weights to the tray, and drops the check runs. The real weights don't come
// off with that, so a warning that was due now stands for the rest of the job. One is always due in
// a job that borrows, whose advice may have been followed without a weight being drawn.
pub fn forget_weights(edit job: Job) {
  claim job.checks.is_empty()
  claim job.rotor.has_setup_of(old job.rotor) and job.rotor.has_stripped_holes_of(old job.rotor)
  claim job.has_standing_warning
    == (old job.has_standing_warning or needs_stripping(old job) or old job.loan is not none)

  if needs_stripping(job) or job.loan is not none { job.has_standing_warning = true }
  job.rotor.strip()
  job.checks = []
}

// Whether the drawing or any check run has a weight besides the trial weight.
pub fn has_other_weights(job: Job) -> Bool {
  claim result
    == ((any slot in job.rotor.holes { slot is :weight(_) }) or any check in job.checks {
      any slot in check.holes { slot is :weight(_) }
    })

  has_weight(job.rotor.holes) or job.checks.any(check => has_weight(check.holes))
}

fn has_weight(holes: [Slot]) -> Bool { holes.any(slot => slot is :weight(_)) }
