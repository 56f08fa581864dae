// The job on the bench, which is saved in the browser, and what follows from it.
import storage
import extra/undo { History }
import widgets/toasts
import ./example { example_job }
import ./figures { Meter }
import ./job { Job }
import ./response { Response, find_response }
import ./rotor { Refusal, max_sizes }

var history = History<Job>.new(max_steps: 200)

// Undo would otherwise erase what another tab has done.
live store = storage.slot("job", example_job(), on.outside_change: @history.clear())

pub live job = @store.value
pub live rotor = @job.rotor
pub live meter = Meter(@job)
pub live finding = find_response(@job)
pub live response: Response? = if @finding is :known(known) { known } else { none }
pub live can_undo = @history.can_undo()
pub live can_redo = @history.can_redo()

// Makes a change as one step of Undo. If it's refused, this says why and returns false.
pub fn change(make_change: fn(edit Job) fails Refusal) -> ignorable Bool {
  var next = copy @job
  make_change(edit next) catch refusal {
    toasts.show(explain(refusal))
    return false
  }

  if next != @job {
    @history.record(@job)
    @store.set(next)
  }

  true
}

pub fn undo() {
  var restored = copy @job
  if @history.undo(edit restored) { @store.set(restored) }
}

pub fn redo() {
  var restored = copy @job
  if @history.redo(edit restored) { @store.set(restored) }
}

fn explain(refusal: Refusal) -> Text {
  match refusal {
    :hole_is_blocked => "That hole is blocked."
    :hole_is_taken => "That hole already has a weight."
    :none_left => "There are none of those left in the tray."
    :size_is_in_use => "Take the weights of that size off the rotor first."
    :too_many_sizes => "The tray has room for {max_sizes} sizes."
  }
}
