// The steps of Undo and Redo. What's typed during one visit to one field is one step.
import extra/undo { History }
import ./job { Job }

pub type Way = undo | redo

var history = History<Job>.new(max_steps: 200)

// Whether the latest step was typed in this visit to a field, so that more keys join it.
var is_open = false

pub live can_undo = @history.can_undo()
pub live can_redo = @history.can_redo()

pub fn record(before: Job, is_typed: Bool) {
  if not (is_typed and @is_open) { @history.record(before) }
  @is_open = is_typed
}

pub fn end_step() { @is_open = false }

// Returns the job that's one step from this one, or none if there are no more steps that way.
pub fn take_step(way: Way, take job: Job) -> Job? {
  end_step()
  has_moved = match way {
    :undo => @history.undo(edit job)
    :redo => @history.redo(edit job)
  }

  if has_moved { job } else { none }
}

pub fn clear() {
  @history.clear()
  end_step()
}
