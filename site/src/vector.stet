import json { Json }

// A size with a direction, such as a vibration or an unbalance. They multiply and divide as complex
// numbers do.
pub data Vector is Json { x: F64 = 0.0, y: F64 = 0.0 }

pub fn Vector.polar(size: F64, degrees: F64) -> Vector {
  radians = degrees.to_radians()
  Vector { x: size * radians.cos(), y: size * radians.sin() }
}

pub fn Vector.size(self) -> F64 { (@x * @x + @y * @y).sqrt() }

// It's from 0 to 360.
pub fn Vector.degrees(self) -> F64 { @y.atan2(@x).to_degrees().floor_mod(360.0) }

pub fn Vector.plus(self, other: Vector) -> Vector { Vector { x: @x + other.x, y: @y + other.y } }

pub fn Vector.minus(self, other: Vector) -> Vector { Vector { x: @x - other.x, y: @y - other.y } }

pub fn Vector.scaled(self, factor: F64) -> Vector { Vector { x: @x * factor, y: @y * factor } }

// Multiplies the sizes, and adds the angles.
pub fn Vector.times(self, other: Vector) -> Vector {
  Vector { x: @x * other.x - @y * other.y, y: @x * other.y + @y * other.x }
}

// Divides the sizes, and subtracts the angles.
pub fn Vector.over(self, other: Vector) -> Vector {
  mirrored = Vector { x: other.x, y: -other.y }
  @times(mirrored).scaled(1.0 / (other.x * other.x + other.y * other.y))
}

expect Vector.polar(2.0, 30.0).times(Vector.polar(3.0, 100.0)).degrees().is_near(130.0, 1e-9)
expect Vector.polar(2.0, 30.0).over(Vector.polar(4.0, 100.0)).degrees().is_near(290.0, 1e-9)
expect Vector.polar(2.0, 30.0).over(Vector.polar(4.0, 100.0)).size().is_near(0.5, 1e-9)
