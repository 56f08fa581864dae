// Dragging a piece with a mouse, a pen or a finger.
import page
import extra/sortable/dragging
import ./bench
import ./hand
import ./layout { Landing, landing_at }
import ./piece { Piece }
import ./placing { Held }
import ./vector { Vector }

live drag = dragging.drag<Held>(
  on.lift: hand.pick_up(value),
  on.follow: follow(),
  on.drop: drop(),
  on.cancel: finish(),
)

pub live is_dragging = @drag.is_lifted

// Call this when a piece is pressed. It's only lifted if the pointer then moves.
pub fn begin(held: Held, event: PointerEvent) { @drag.begin(held, event.handle, on_handle: true) }

fn landing() -> Landing {
  disc = page.rect("#disc") else return :outside
  from_shaft = Vector {
    x: @drag.pointer.x - disc.x - disc.width / 2.0,
    y: @drag.pointer.y - disc.y - disc.height / 2.0,
  }

  landing_at(from_shaft.scaled(layout.width / disc.width), bench.rotor.holes.size)
}

fn follow() {
  hand.aim(if landing() is :hole(hole) { hole } else { none })
}

fn drop() {
  match landing() {
    :hole(hole) => hand.put_in(hole)
    :outside => hand.put_away()
    :dial => {}
  }

  finish()
}

fn finish() {
  hand.let_go()
  hand.aim(none)
}

pub view CarriedPiece() {
  if @drag.is_lifted and hand.held is some(held) {
    <div
      class="carried"
      class.snapped={hand.preview is not none}
      style.left="{@drag.pointer.x}px"
      style.top="{@drag.pointer.y}px"
    >
      <Piece slot={held.piece}/>
    </div>
  }
}
