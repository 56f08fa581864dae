import browser
import widgets/dialog
import widgets/shortcuts
import widgets/toasts
import widgets/tooltips
import ./bench
import ./borrowed { Borrowed }
import ./carry { CarriedPiece }
import ./check_run { CheckRun }
import ./disc { Disc }
import ./example { has_example_reading }
import ./forms
import ./guidance { Guidance }
import ./hand
import ./log_table { LogTable }
import ./logbook
import ./readout { Readout }
import ./runs { FirstRun, TrialRun }
import ./setup { Setup }
import ./toolbar { Toolbar }
import ./tray { Tray }
import ./undo_steps

// A record is only deleted once someone has said yes.
claim before logbook.delete(_) { dialog.confirm returned true }

view Page() {
  var listener = shortcuts.Listener()

  <div
    class="app"
    on.keydown={if @listener.press(event, toolbar.commands) is some(id) { toolbar.run(id) }}
    on.focusin={undo_steps.end_step()}
    on.beforeinput={if is_browser_undo(event.handle) { event.prevent_default() }}
  >
    <header class="top">
      <h1>"Rotor Balance" <span class="wide-only">" Weight Placer"</span></h1>
      if has_example_reading(bench.job) {
        <span id="example" class="badge warning">
          <span>"Example" <span class="wide-only">" readings"</span></span>
        </span>
      }
      <Toolbar/>
    </header>
    <main>
      <div class="stage"><Disc/><Tray/></div>
      <div class="advice">
        <Readout holes={hand.shown_holes} is_preview={hand.preview is not none}/>
        <Guidance/>
        <CheckRun/>
      </div>
      <div class="runs" key={forms.edition}>
        <FirstRun/>
        if bench.job.loan is some(loan) { <Borrowed loan={loan}/> } else { <TrialRun/> }
        <Setup/>
      </div>
    </main>
    <LogTable/>
    <CarriedPiece/>
    <dialog.ConfirmDialog/>
    <toasts.ToastList/>
    <tooltips.Tooltips/>
  </div>
}

// The browser has one undo history for all the fields, so using it in one may change another.
fn is_browser_undo(handle: EventHandle) -> Bool {
  browser.event_of(handle)?.as<InputEvent>()?.input_type is some("historyUndo" | "historyRedo")
}
