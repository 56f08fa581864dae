// The question about the job that's open, if any. Any change to the job closes it, so an answer is
// never about another job. saves.stet sees to that, and an answer that changes the job needn't.
import widgets/dialog
import ./record { Record }

// `lender` is the record that the new job will borrow from, once the questions are answered.
pub type Question =
  | weights_for_check
  | weights_for_new_job(lender: Record?)
  | where_weights_go(lender: Record?)
  | record_name

pub var current: Question? = none

pub fn ask(about: Question) { @current = about }

pub fn close() { @current = none }

// Escape or a click outside closes the question.
pub view QuestionDialog(label: Str, children: view()) {
  <dialog.Dialog aria-label={label} on.close={close()}>children()</dialog.Dialog>
}

pub view CancelButton() {
  <button type="button" class="ghost" on.click={close()}>"Cancel"</button>
}
