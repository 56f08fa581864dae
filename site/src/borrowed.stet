// Step 2 of a job that borrows its response, in place of the trial run.
import locale
import ./bench
import ./figures { each_gram }
import ./job { Loan }
import ./run_heading { RunHeading }

pub view Borrowed(loan: Loan) {
  <section class="panel" aria-label="Borrowed response">
    <RunHeading number={2} title="Borrowed response" hint="no trial" is_done={true}/>
    <p id="lender" style.overflow-wrap="anywhere">
      "From "<b>{loan.name}</b>", logged {locale.date_time(loan.logged_at)}."
    </p>
    <p>"The speed and the sensors must be the same as they were for that rotor."</p>
    <p id="response" class="note">{each_gram(loan.per_gram, loan.unit)}</p>
    <button class="screen-only" on.click={run_a_trial()}>"Run a trial instead"</button>
  </section>
}

pub fn run_a_trial() {
  if bench.change(job => job.stop_borrowing()) { Window.focus("trial-mass") }
}
