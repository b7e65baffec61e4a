// The coordinator's way to a place that the player has pressed.
import ./vector { Vector }
import ./walls { Point, Wall }

// She counts as having arrived this many meters from her destination.
const near_enough = 0.3

pub type Course { pub readonly destination: Point }

pub fn Course.new(_walls: [Wall], pressed: Point) -> Course { Course { destination: pressed } }

// Which way to walk from here, with a length of one, or none if she has arrived.
pub fn Course.heading(self, from: Point) -> Vector? {
  ahead = Vector.of(@destination) - Vector.of(from)
  if ahead.length() > near_enough { ahead.with_length(1.0) } else { none }
}
