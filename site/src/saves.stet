// The job and the pick, which are saved in the browser and shared by its tabs.
import storage
import widgets/toasts
import ./example { example_job }
import ./forms
import ./job { Job }
import ./pick { Pick }
import ./question
import ./undo_steps

// Only the :unsent area outlasts a crash of the browser.
live store = storage.slot("job", example_job(), area: :unsent, on.outside_change: forget_old_job())

// Earlier versions of the page saved the job here. It's only read.
live earlier_store = storage.slot("job", example_job(), on.outside_change: question.close())

live pick_store = storage.slot<Pick?>("pick", none, area: :unsent)

live has_saved = @store.found is not none or @store.is_unreadable

pub live job = if @has_saved { @store.value } else { @earlier_store.value }
pub live picked: Size? = @pick_store.value?.changes_for(@job)

// A pick is dropped as soon as the runs change, so that it doesn't come back if they do.
pub fn save_job(next: Job) {
  if @pick_store.value is some(made) and made.changes_for(next) is none { @pick_store.set(none) }
  question.close()
  @store.set(next)
}

pub fn save_pick(changes: Size) { @pick_store.set(Pick(changes, @job)) }

// Returns true if this tab was showing the newest job and pick, so the caller can go on. A tab that
// was frozen may have missed another's saves. It then shows them, and says to try again.
pub fn confirm_up_to_date() -> Bool {
  shown = copy (@job, @picked)
  @store.read_again()
  @pick_store.read_again()
  if (@job, @picked) == shown { return true }
  toasts.show("Another tab has changed the job. Look it over, and try again.")
  question.close()
  forms.reset()
  false
}

// Undo would otherwise erase what another tab has done.
fn forget_old_job() {
  undo_steps.clear()
  question.close()
}
