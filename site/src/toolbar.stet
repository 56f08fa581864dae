// The buttons along the top, and the keys that work anywhere on the page.
import icons { Icon }
import widgets/shortcuts { Command }
import ./bench
import ./hand
import ./new_job { NewJob }
import ./undo_steps

pub type Shortcut = undo | redo | let_go

pub live commands: List<Command<Shortcut>> = [
  Command { id: Shortcut.undo, label: "Undo", keys: "mod+z" },
  Command { id: Shortcut.redo, label: "Redo", keys: "mod+shift+z" },
  Command { id: Shortcut.let_go, label: "Put the weight back", keys: "escape" },
]

pub fn run(shortcut: Shortcut) {
  match shortcut {
    :undo => bench.retrace(:undo)
    :redo => bench.retrace(:redo)
    :let_go => hand.let_go()
  }
}

pub view Toolbar() {
  <div class="row end screen-only" style.--gap="2px" style.flex-wrap="nowrap">
    <button
      class="ghost icon"
      aria-label="Undo"
      data-tip="Undo"
      disabled={not undo_steps.can_undo}
      on.click={bench.retrace(:undo)}
    >
      <Icon name={icons.undo_2}/>
    </button>
    <button
      class="ghost icon"
      aria-label="Redo"
      data-tip="Redo"
      disabled={not undo_steps.can_redo}
      on.click={bench.retrace(:redo)}
    >
      <Icon name={icons.redo_2}/>
    </button>
    <button
      class="ghost icon wide-only"
      aria-label="Print"
      data-tip="Print a sheet for the rig"
      on.click={Window.print()}
    >
      <Icon name={icons.printer}/>
    </button>
    <NewJob/>
  </div>
}
