// One record, to be printed. An open dialog goes on paper in place of the page.
import widgets/dialog
import ./facts { Fact, FactOf }
import ./record { Record }

pub view RecordSheet(record: Record, on.close) {
  task print_once_drawn {
    _ = await Window.next_frame()
    Window.print()
  }

  <dialog.Dialog id="record-sheet" aria-label="Record" on.close={on.close()}>
    <h2>"Rotor balancing record"</h2>
    <dl>
      for fact in Fact.all {
        <dt>{fact.label}</dt>
        <dd><FactOf record={record} fact={fact}/></dd>
      }
    </dl>
    <footer class="screen-only">
      <button class="ghost" on.click={Window.print()}>"Print again"</button>
      <button class="primary" autofocus on.click={on.close()}>"Close"</button>
    </footer>
  </dialog.Dialog>
}
