// The cards that notices are written on. Places here are in meters across and down the screen.
import browser
import math { tau }
import ../hotel { Venue }
import ../notices { Notice }
import ../orientation { Orientation }
import ../schedule { Convention }
import ../vector { Vector }
import ../wayfinding { Wayfinder }
import ./brush { Brush, color_of, night, sans }

// A card's size, in letters.
const letters_across = 8.0
const letters_down = 2.9

// It keeps this far from a microphone, to clear the countdown's ring, and from the canvas's sides.
const ring_room = 1.35
const wall_room = 1.25

// `letter` is the height of the card's letters.
pub data Card { middle: Vector, letter: F64 }

// On a small screen a card covers more floor, so that its letters stay 12 CSS pixels high, up to
// the size at which two cards would touch.
pub fn Card.at(venue: Venue, orientation: Orientation, css_pixels_per_meter: F64) -> Card {
  letter = (12.0 / css_pixels_per_meter).clamp(0.62, 1.2)
  screen = orientation.on_screen(Vector(hotel.width, hotel.height))
  ring = orientation.on_screen(venue.microphone())
  inset = wall_room + letter * letters_across / 2.0
  drop = ring_room + letter * letters_down / 2.0
  y = if ring.y <= screen.y / 2.0 { ring.y + drop } else { ring.y - drop }
  Card { middle: Vector(ring.x.clamp(inset, screen.x - inset), y), letter }
}

// How far its corners are from its middle.
pub fn Card.reach(self) -> Vector { Vector(letters_across, letters_down) * (@letter / 2.0) }

// It's drawn in hundredths of a letter, with the emblem over the arrow, and the words beside them.
pub fn Card.paint(self, brush: Brush, notice: Notice, wayfinder: Wayfinder) {
  (unit, origin) = (brush.scale * @letter / 100.0, @middle * brush.scale)
  brush.pen.set_transform(unit, 0, 0, unit, origin.x, origin.y)
  (width, height) = (100.0 * letters_across, 100.0 * letters_down)
  brush.block(-width / 2.0, -height / 2.0, width, height, color_of(notice.convention), radius: 40.0)
  brush.stroke(night, 12.0)

  emblem(brush, Vector(-312.0, -66.0), notice.convention)
  arrow(brush, Vector(-312.0, 62.0), brush.pixel(notice.direction(wayfinder)).with_length(1.0))
  lines = lines_of(notice.words())
  for i, line in lines {
    y = 5.0 + 116.0 * (F64(i) - F64(lines.size - 1) / 2.0)
    brush.write(line, 70.0, y, "bold 100px {sans}", night, max_width: 590.0)
  }
}

// A third word goes on a line of its own.
fn lines_of(words: Str) -> List<Str> {
  (start, some(last)) = words.cut_last(' ') else return [words]
  if start.has(' ') { [start, last] } else { [words] }
}

// These are the ones on her badge: a cell of honeycomb, and a wand with sparkles.
fn emblem(brush: Brush, middle: Vector, convention: Convention) {
  match convention {
    :beekeepers => {
      brush.trace(
        List.filled_by(7, i => middle + Vector.at_angle(tau * (F64(i) + 0.5) / 6.0) * 46.0)
      )
      brush.stroke(night, 14.0)
    }
    :magicians => {
      line(brush, middle + Vector(-44.0, 44.0), middle + Vector(8.0, -8.0), 20.0)
      for (sparkle, size) in [(Vector(32.0, -32.0), 24.0), (Vector(-22.0, -38.0), 13.0)] {
        for ray in [Vector(size, 0.0), Vector(0.0, size)] {
          line(brush, middle + sparkle - ray, middle + sparkle + ray, 10.0)
        }
      }
    }
  }
}

fn arrow(brush: Brush, middle: Vector, direction: Vector) {
  line(brush, middle - direction * 48.0, middle + direction * 20.0, 20.0)
  brush.arrowhead(middle + direction * 24.0, direction, 40.0, night)
}

fn line(brush: Brush, from: Vector, to: Vector, width: F64) {
  brush.trace([from, to])
  brush.stroke(night, width)
}
