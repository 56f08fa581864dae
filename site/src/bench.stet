// The job on the bench, what follows from it, and the ways to change it.
import widgets/toasts
import ./job { Job }
import ./meter { Meter }
import ./response { Response, find_response, first_stray }
import ./rotor { Refusal }
import ./saves
import ./undo_steps { Way }
import ./wording { explain }

pub live job = saves.job
pub live rotor = @job.rotor
pub live is_borrowing = @job.loan is not none
pub live meter = Meter.of_job(@job)
pub live finding = find_response(@job)
pub live response: Response? = if @finding is :known(known) { known } else { none }
pub live stray = first_stray(@job)

// Makes a change as one step of Undo. If it's refused, this says why and returns false.
pub fn change(make_change: fn(edit Job) fails Refusal, is_typed: Bool = false) -> ignorable Bool {
  if not saves.confirm_up_to_date() { return false }
  next = @job.after(make_change) catch refusal {
    toasts.show(explain(refusal))
    return false
  }

  if next != @job {
    undo_steps.record(@job, is_typed)
    saves.save_job(next)
  }

  true
}

pub fn retrace(way: Way) {
  if not saves.confirm_up_to_date() { return }
  if undo_steps.take_step(way, @job) is some(restored) { saves.save_job(restored) }
}
