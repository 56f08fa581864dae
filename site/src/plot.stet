// The geometry of the dial, which is a polar plot of vibration.
import ./layout { coordinates, on_screen }
import ./response { Response }
import ./rotor { Slot }
import ./vector { Vector }

// What one weight does to the vibration.
pub data Link { key hole: Size, piece: Slot, from: Vector, to: Vector }

// The weights' effects laid tip to tail, from the bare rotor's vibration to the predicted one.
pub fn chain(response: Response, holes: [Slot]) -> List<Link> {
  var links = List<Link>(), from = response.bare
  for hole, piece in holes {
    if not piece.has_mass() { continue }
    to = from.plus(response.effect(holes, hole))
    links.push(Link { hole, piece, from, to })
    from = to
  }

  links
}

// The dial has `rings` circles, which are `step` apart.
pub data Scale { step: F64, rings: Int }

// The closest scale, with round numbers on its rings, that has room for a vibration of `reach`.
pub fn Scale.new(reach: F64) -> Scale {
  needed = max(reach, 0.003)
  decade = 10.0.pow((needed / 5.0).log10().floor())
  multiple = [1.0, 2.0, 5.0].first_where(it => it * decade * 5.0 >= needed) else 10.0
  step = multiple * decade
  Scale { step, rings: (needed / step - 1e-9).ceil().to_int_clamped(1, 5) }
}

pub fn Scale.length(self, size: F64) -> F64 { size * layout.plot_radius / (@step * F64(@rings)) }

pub fn Scale.point(self, vibration: Vector) -> Vector { on_screen(vibration.scaled(@length(1.0))) }

// The outline of an arrow, whose tip is its first point. A short arrow gets a smaller head. Every
// arrow has the same number of corners, so a browser can slide from one to the next.
pub fn arrow_path(from: Vector, to: Vector, thickness: F64) -> Text {
  span = to.minus(from)
  along = Vector.polar(1.0, span.degrees())
  head = min(thickness * 3.0 + 4.0, span.size() * 0.7)
  shaft = min(thickness / 2.0, head * 0.2)
  corners = [
    (0.0, 0.0), (head, head * 0.42), (head, shaft), (span.size(), shaft),
    (span.size(), -shaft), (head, -shaft), (head, -head * 0.42),
  ]
  points =
    corners.map(((back, aside)) => coordinates(to.plus(along.times(Vector { x: -back, y: aside }))))
  "M {points.join(" L ")} Z"
}

expect Scale(7.2) == Scale { step: 2.0, rings: 4 }
expect Scale(10.0) == Scale { step: 2.0, rings: 5 }
expect Scale(110.0) == Scale { step: 50.0, rings: 3 }

test "whatever the scale is made for fits on the dial, and fills most of it" (thousandths: u32) {
  reach = F64(thousandths) / 1000.0 + 0.003
  expect 0.6 * layout.plot_radius < Scale(reach).length(reach) < layout.plot_radius + 0.01
}
