// Where each guest stands at a session: in an audience, in a knot or in a line.
import math { pi, tau }
import ./schedule { Seat, Session, ticks_per_second, track_size }
import ./vector { Vector }

const row_sizes = [10, 13, 16, 19, 22]

const knot_size = 8
const knot_radius = 0.58

const knot_centers = [
  Vector(-3.6, 1.1), Vector(3.6, 1.1), Vector(-1.9, 2.3), Vector(1.9, 2.3), Vector(0.0, 2.7),
  Vector(-3.7, 3.2), Vector(3.7, 3.2), Vector(-2.1, 4.5), Vector(2.1, 4.5), Vector(0.0, 4.7),
]

const line_rows = 4
const line_row_size = track_size / line_rows

pub fn spot(session: Session, seat: Seat, tick: Int) -> Vector {
  session.venue.place(match session.activity {
    :talk => in_audience(seat)
    :mingle => in_knot(seat)
    :line => in_line(seat, tick)
  })
}

// The audience fills curved rows, from the front.
fn in_audience(seat: Seat) -> Vector {
  var row = 0, along: Int = seat
  while along >= row_sizes[row] {
    along -= row_sizes[row]
    row += 1
  }

  angle = 0.15 + (pi - 0.3) * (F64(along) + 0.5) / F64(row_sizes[row])
  Vector.at_angle(angle) * (1.9 + 0.6 * F64(row))
}

fn in_knot(seat: Seat) -> Vector {
  angle = tau * F64(seat % knot_size) / F64(knot_size)
  knot_centers[seat / knot_size] + Vector.at_angle(angle) * knot_radius
}

// The line doubles back on itself, and moves up a place each second. Whoever has been served goes
// round for more.
fn in_line(seat: Seat, tick: Int) -> Vector {
  place = (seat - tick / ticks_per_second).floor_mod(track_size)
  row = place / line_row_size
  along = F64(place % line_row_size) - F64(line_row_size - 1) / 2.0

  // People lean out to alternate sides, to see how long there is to go.
  lean = if seat % 2 == 0 { 0.14 } else { -0.14 }
  Vector(along * (if row % 2 == 0 { 0.44 } else { -0.44 }), 1.7 + 1.15 * F64(row) + lean)
}
