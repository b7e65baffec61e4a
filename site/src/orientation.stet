// Which way round the hotel is drawn. On a tall canvas it's turned, so that east is down and south
// is to the right.
import ./vector { Vector }

pub type Orientation = wide | tall

pub fn Orientation.of(width: Int, height: Int) -> Orientation {
  if height > width { :tall } else { :wide }
}

// A place or a direction in the hotel, as it lies across and down the screen.
pub fn Orientation.on_screen(self, in_hotel: Vector) -> Vector {
  if self == :tall { in_hotel.swapped() } else { in_hotel }
}

// Turning only swaps the axes, so it undoes itself.
pub fn Orientation.in_hotel(self, on_screen: Vector) -> Vector { @on_screen(on_screen) }

expect Orientation.of(440, 260).on_screen(Vector(3.0, 1.0)) == Vector(3.0, 1.0)
expect Orientation.of(260, 440).on_screen(Vector(3.0, 1.0)) == Vector(1.0, 3.0)
expect Orientation.tall.in_hotel(Vector(1.0, 3.0)) == Vector(3.0, 1.0)
