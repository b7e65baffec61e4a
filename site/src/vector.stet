import ./walls { Point, Step }

// A place in meters, or a velocity in meters a second. x runs east and y runs south.
pub data Vector { x: F64 = 0.0, y: F64 = 0.0 }
pub Vector is vector

pub fn Vector.new(x: F64, y: F64) -> Vector { Vector { x, y } }
pub fn Vector.at_angle(angle: F64) -> Vector { Vector(angle.cos(), angle.sin()) }

pub fn Vector.length(self) -> F64 { (@x * @x + @y * @y).sqrt() }
pub fn Vector.distance_to(self, other: Vector) -> F64 { (other - self).length() }
pub fn Vector.dot(self, other: Vector) -> F64 { @x * other.x + @y * other.y }
pub fn Vector.swapped(self) -> Vector { Vector(@y, @x) }

// The direction to the right of someone who's facing this way.
pub fn Vector.rightward(self) -> Vector { Vector(-@y, @x) }

// A vector of zero has no direction, and stays zero.
pub fn Vector.with_length(self, length: F64) -> Vector {
  current = @length()
  if current == 0.0 { self } else { self * (length / current) }
}

pub fn Vector.at_most(self, length: F64) -> Vector {
  if @length() > length { @with_length(length) } else { self }
}

pub fn meters(millimeters: Int) -> F64 { F64(millimeters) / 1000.0 }

fn millimeters(length: F64) -> Int {
  (length * 1000.0).round().to_int() else panic("not a length")
}

pub fn Vector.of(point: Point) -> Vector { Vector(meters(point.x), meters(point.y)) }
pub fn Vector.to_point(self) -> Point { Point { x: millimeters(@x), y: millimeters(@y) } }
pub fn Vector.to_step(self) -> Step { Step { x: millimeters(@x), y: millimeters(@y) } }
