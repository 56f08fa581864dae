// A weight or a plug, seen from above. It's the same picture in the tray, on the rotor and in a
// list.
import ./bench
import ./figures { trimmed }
import ./rotor { Slot }

const hexagon = "23,0 11.5,20 -11.5,20 -23,0 -11.5,-20 11.5,-20"

// Names the piece's color in style.css, which goes by its place in the tray.
pub fn tone(slot: Slot) -> HtmlName {
  if slot is :weight(mass) and bench.rotor.sizes().find(mass) is some(place) {
    return "tone-{place}"
  }

  "tone-trial"
}

pub view Piece(slot: Slot, ...svg) {
  <svg class="piece {tone(slot)}" viewBox="-25 -25 50 50" aria-hidden="true" ...>
    match slot {
      :empty => {}
      :blocked => {
        <circle class="plug" r="16"/>
        <path class="cross" d="M -7 -7 L 7 7 M 7 -7 L -7 7"/>
      }
      :trial => <Head stamp="T"/>
      :weight(mass) => <Head stamp={trimmed(mass)}/>
    }
  </svg>
}

view Head(stamp: Str) {
  <polygon class="head" points={hexagon}/>
  <circle class="face" r="17"/>
  <text font-size={min(20.0, 60.0 / F64(stamp.size))}>{stamp}</text>
}
