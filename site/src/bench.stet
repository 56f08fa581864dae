// The job on the bench, which is saved in the browser, and what follows from it.
import storage
import extra/undo { History }
import widgets/toasts
import ./example { example_job }
import ./figures { grams }
import ./job { Job }
import ./meter { Meter }
import ./pick { Pick }
import ./question
import ./response { Response, find_response, first_stray }
import ./rotor { Refusal, Rotor, max_sizes }

// Whether the latest step of Undo was typed in this visit to a field, so that more keys join it.
var is_step_open = false
var history = History<Job>.new(max_steps: 200)

// The forms have this as their key, so they drop what was typed whenever it goes up.
pub var form_edition = 0

// Only the :unsent area outlasts a crash of the browser.
live store = storage.slot("job", example_job(), area: :unsent, on.outside_change: forget_old_job())

// Earlier versions of the page saved the job here. It's only read.
live earlier_store = storage.slot("job", example_job(), on.outside_change: question.close())

live pick_store = storage.slot<Pick?>("pick", none, area: :unsent)

live has_saved = @store.found is not none or @store.is_unreadable

pub live job = if @has_saved { @store.value } else { @earlier_store.value }
pub live picked: Size? = @pick_store.value?.changes_for(@job)
pub live rotor = @job.rotor
pub live is_borrowing = @job.loan is not none
pub live meter = Meter.of_job(@job)
pub live finding = find_response(@job)
pub live response: Response? = if @finding is :known(known) { known } else { none }
pub live stray = first_stray(@job)
pub live can_undo = @history.can_undo()
pub live can_redo = @history.can_redo()

// Makes a change as one step of Undo. If it's refused, this says why and returns false.
pub fn change(make_change: fn(edit Job) fails Refusal, is_typed: Bool = false) -> ignorable Bool {
  if catch_up() { return false }
  next = @job.after(make_change) catch refusal {
    toasts.show(explain(refusal))
    return false
  }

  if next != @job {
    if not (is_typed and @is_step_open) { @history.record(@job) }
    @is_step_open = is_typed
    save(next)
  }

  true
}

pub fn reset_forms() { @form_edition += 1 }

pub fn end_step() { @is_step_open = false }

// Moves the trial weight, or puts it on or off, and says so if that displaces another weight.
// If a trial weight from the tray goes on in place of one of its own size, the tray gains nothing.
pub fn change_trial(make_change: fn(edit Rotor) fails Refusal) {
  before = copy @rotor
  if not change(job => make_change(edit job.rotor)) { return }
  if @rotor.holes.find(:trial) is some(hole)
      and before.holes[hole] is :weight(mass)
      and @rotor.in_tray(mass) > before.in_tray(mass) {
    toasts.show("The trial weight needs that hole, so {grams(mass)} went back to the tray.")
  }
}

pub fn pick(changes: Size) {
  if not catch_up() { @pick_store.set(Pick(changes, @job)) }
}

pub fn undo() {
  if catch_up() { return }
  end_step()
  var restored = copy @job
  if @history.undo(edit restored) { save(restored) }
}

pub fn redo() {
  if catch_up() { return }
  end_step()
  var restored = copy @job
  if @history.redo(edit restored) { save(restored) }
}

// A pick is dropped as soon as the runs change, so that it doesn't come back if they do.
fn save(next: Job) {
  if @pick_store.value is some(made) and made.changes_for(next) is none { @pick_store.set(none) }
  question.close()
  @store.set(next)
}

// A tab that was frozen may have missed another's saves. This returns true if it had, since
// whatever was just asked for was then meant for an older job.
pub fn catch_up() -> Bool {
  shown = copy (@job, @picked)
  @store.read_again()
  @pick_store.read_again()
  if (@job, @picked) == shown { return false }
  toasts.show("Another tab has changed the job. Look it over, and try again.")
  question.close()
  @form_edition += 1
  true
}

// The history goes because Undo would otherwise erase what another tab has done.
fn forget_old_job() {
  @history.clear()
  end_step()
  question.close()
}

fn explain(refusal: Refusal) -> Text {
  match refusal {
    :hole_is_blocked => "That hole is blocked."
    :hole_is_taken => "That hole already has a weight."
    :none_left => "There are none of those left in the tray."
    :none_left_for_trial =>
      "The tray has none of the trial weight's size left, so it can't stay on."
    :size_is_in_use => "Take the weights of that size off the rotor first."
    :too_many_sizes => "The tray has room for {max_sizes} sizes."
    :trial_is_settled => "Discard the check runs to change the trial weight."
  }
}
