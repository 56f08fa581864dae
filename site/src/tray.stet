// The tray of weights, and the line that says what can be done with them.
import ./bench
import ./carry
import ./figures { describe }
import ./hand
import ./piece { Piece }
import ./placing { Held }
import ./rotor { Slot }
import ./tray_editor { TrayEditor }

pub view Tray() {
  var is_editing = false

  <section id="tray" class="panel tray screen-only" aria-label="Tray" tabindex="-1">
    <div class="bins">
      for mass in bench.rotor.sizes() key mass {
        <Bin piece={:weight(mass)} count={bench.rotor.in_tray(mass)}/>
      }
      <Bin piece={:blocked} count={none}/>
    </div>
    <footer>
      if hand.held is some(held) {
        <Holding held={held}/>
      } else {
        <p>"Drag a weight into a hole, or click one and then the other."</p>
        <button class="small" on.click={@is_editing = true}>"Edit tray"</button>
      }
    </footer>
  </section>
  if @is_editing { <TrayEditor on.close={@is_editing = false}/> }
}

// The plugs have no count, since they only mark a hole that can't be used.
view Bin(piece: Slot, count: Int?) {
  <button
    class="plain bin"
    class.plugs={count is none}
    aria-label={
      if count is some(left) { "{describe(piece)}, {left} in the tray" } else { "Block a hole" }
    }
    aria-pressed={hand.held == Held { piece }}
    disabled={count == 0}
    on.click={hand.press_bin(piece)}
    on.pointerdown={if count != 0 { carry.begin(Held { piece }, event) }}
  >
    <Piece class="sample" slot={piece}/>
    if count is some(left) {
      <span><b>{describe(piece)}</b>" ×{left}"</span>
    } else {
      <span><b>"Block"</b></span>
    }
  </button>
}

view Holding(held: Held) {
  <p role="status">
    if held.piece is :blocked {
      "Choose a hole to block."
    } else {
      "Choose a hole for {describe(held.piece)}."
      if hand.hints.has(:best) { " Green ones help." }
    }
  </p>
  if held.from is some(hole) {
    <button class="small" on.click={hand.put_away()}>
      if held.piece is :blocked { "Unblock hole {hole + 1}" } else { "Return it to the tray" }
    </button>
  }
  <button class="small ghost" on.click={hand.let_go()}>"Cancel"</button>
}
