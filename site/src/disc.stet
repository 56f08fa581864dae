// The drawing of the rotor. Its holes are buttons that lie over the picture of the metal.
import icons { Icon }
import ./bench
import ./carry
import ./dial { Dial }
import ./figures { describe, trimmed }
import ./hand
import ./layout { coordinates, hole_center, hole_width, point_at }
import ./piece { Piece, tone }
import ./placing { Held }
import ./plan
import ./rotor { Slot, hole_degrees }

pub view Disc() {
  var is_zoomed = false
  var last_visited = 0
  live hole_count = bench.rotor.holes.size

  task zoom_out_without_a_prediction {
    run while bench.response is none

    @is_zoomed = false
  }

  <div id="disc" class="disc">
    <div class="metal"></div>
    <svg viewBox="-320 -320 640 640" aria-hidden="true">
      <circle class="groove" r={layout.ring_radius}/>
      for hole in 0..@hole_count {
        place = point_at(layout.number_radius, hole_degrees(hole, @hole_count))
        <text class="hole-number" transform="translate({coordinates(place)})">"{hole + 1}"</text>
      }
    </svg>
    <Dial holes={hand.shown_holes} is_zoomed={@is_zoomed}/>
    <button
      class="small zoom screen-only"
      disabled={bench.response is none}
      on.click={@is_zoomed = not @is_zoomed}
    >
      if @is_zoomed {
        <Icon name={icons.zoom_out}/>"Zoom out"
      } else {
        <Icon name={icons.zoom_in}/>"Zoom in"
      }
    </button>
    <div role="group" aria-label="Bolt holes">
      for hole, slot in bench.rotor.holes key hole {
        <Hole
          hole={hole}
          slot={slot}
          is_tab_stop={hole == min(@last_visited, @hole_count - 1)}
          on.visit={@last_visited = hole}
        />
      }
    </div>
  </div>
}

view Hole(hole: Size, slot: Slot, is_tab_stop: Bool, on.visit) {
  live hint = hand.hints.get(hole)
  live center = hole_center(hole, bench.rotor.holes.size)

  <button
    id="hole-{hole + 1}"
    class="plain hole"
    class.helps={@hint is some(:helps | :best)}
    class.best={@hint is some(:best)}
    class.lifted={hand.held?.from == hole}
    class.filled={slot is :blocked | :weight(_)}
    tabindex={if is_tab_stop { 0 } else { -1 }}
    on.click={hand.press_hole(hole)}
    on.pointerdown={
      if slot is :blocked | :weight(_) { carry.begin(Held { piece: slot, from: hole }, event) }
    }
    on.pointerenter={if not carry.is_dragging { hand.aim(hole) }}
    on.pointerleave={if not carry.is_dragging { hand.aim(none) }}
    on.focus={
      hand.aim(hole)
      on.visit()
    }
    on.blur={hand.aim(none)}
    on.keydown={press_key(event, hole)}
    aria-label="Hole {hole + 1}, {describe(slot)}"
    style.left="{50.0 + percent(@center.x)}%"
    style.top="{50.0 + percent(@center.y)}%"
    style.width="{percent(hole_width(bench.rotor.holes.size))}%"
  >
    <span class="bore">
      if hole == bench.rotor.trial_hole { "T" }
    </span>
    if slot is not :empty {
      <Piece class="seated" slot={slot}/>
    } else if hand.aimed == hole and hand.held is some(held) {
      <Piece class="ghost-piece" slot={held.piece}/>
    }
    <Advised hole={hole}/>
  </button>
}

// Marks a hole whose weight the chosen suggestion removes, or in which it wants one that isn't
// there yet. It may do both.
view Advised(hole: Size) {
  steps = plan.to_do.filter(it => it.hole == hole and it.piece is :weight(_) and not it.is_drawn)

  if steps.is_empty() { return }

  // The tags start at the dial's rim and reach outward, so that however long they are, they're
  // clear of the angles' labels. `reach` is how far they're pushed that way, in halves of their own
  // size.
  outward = point_at(1.0, hole_degrees(hole, bench.rotor.holes.size))
  start = outward.scaled(layout.tag_radius - layout.ring_radius)
  reach = outward.scaled(1.0 / max(outward.x.abs(), outward.y.abs()))

  <span class="advised" class.unwanted={steps.any(step => step.verb is :remove)}>
    <span
      class="tags"
      class.stacked={outward.x.abs() > outward.y.abs()}
      style.--left="{percent(start.x).round_to(2)}cqw"
      style.--top="{percent(start.y).round_to(2)}cqw"
      style.--x="{reach.x.round_to(2)}"
      style.--y="{reach.y.round_to(2)}"
    >
      for step in steps key step.verb {
        :weight(mass) = step.piece else continue
        <span class="tag {tone(step.piece)}" class.minus={step.verb is :remove}>
          "{if step.verb is :remove { "−" } else { "+" }}{trimmed(mass)}"
        </span>
      }
    </span>
  </span>
}

// The ring is one stop for Tab, and the arrow keys go round it.
fn press_key(event: KeyEvent, hole: Size) {
  hole_count = bench.rotor.holes.size
  match event.key {
    "ArrowRight" | "ArrowDown" => Window.focus("hole-{(hole + 1) % hole_count + 1}")
    "ArrowLeft" | "ArrowUp" => Window.focus("hole-{(hole - 1).floor_mod(hole_count) + 1}")
    "Delete" | "Backspace" => hand.empty_hole(hole)
    else => return
  }

  event.prevent_default()
}

fn percent(length: F64) -> F64 { 100.0 * length / layout.width }
