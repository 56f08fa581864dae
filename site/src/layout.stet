// Where things are in the rotor's drawing. Its origin is the shaft, the first hole is at the top,
// and the holes are numbered clockwise.
import ./rotor { hole_degrees }
import ./vector { Vector }

pub const width = 640.0
pub const disc_radius = 290.0
pub const ring_radius = 252.0
pub const tag_radius = 218.0
pub const dial_radius = 212.0
pub const plot_radius = 184.0
pub const number_radius = 306.0

// Turns a vector whose angle goes up with the hole numbers into a point of the drawing.
pub fn on_screen(vector: Vector) -> Vector { Vector { x: vector.y, y: -vector.x } }

pub fn point_at(radius: F64, degrees: F64) -> Vector { on_screen(Vector.polar(radius, degrees)) }

pub fn hole_center(hole: Int, hole_count: Int) -> Vector {
  point_at(ring_radius, hole_degrees(hole, hole_count))
}

// As wide as the ring allows, with a little metal left between neighbors.
pub fn hole_width(hole_count: Int) -> F64 {
  min(58.0, 0.96 * hole_center(0, hole_count).minus(hole_center(1, hole_count)).size())
}

pub type Landing = hole(Size) | dial | outside

// Where a piece goes if it's dropped at this point. Anywhere near the rim, that's the nearest hole.
pub fn landing_at(point: Vector, hole_count: Int) -> Landing {
  if point.size() < dial_radius - 20.0 { return :dial }
  if point.size() > width / 2.0 { return :outside }
  holes = List.filled_by(hole_count, hole => hole)
  :hole(
    holes.min_by(hole => hole_center(hole, hole_count).minus(point).size()) else return :outside
  )
}

// A point as SVG's paths and transforms take it.
pub fn coordinates(point: Vector) -> Text { "{point.x.to_fixed(1)} {point.y.to_fixed(1)}" }

expect coordinates(hole_center(2, 8)).starts_with("252.0 ")
expect landing_at(Vector { x: -10.0, y: -250.0 }, 8) == :hole(0)
