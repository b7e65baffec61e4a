// How a walker picks a velocity among other walkers.
import ./hotel { Venue }
import ./vector { Vector }
import ./wayfinding { Wayfinder }

// Everybody is late, so everybody hurries. This is in meters a second.
pub const guest_pace = 4.0

// The share of the way from their velocity to the one they want that people go in a tick.
const agility = 0.2

const standing_room = 0.42
const walking_room = 0.95

pub data Body { place: Vector, velocity: Vector }

pub fn eased(velocity: Vector, wanted: Vector) -> Vector {
  velocity + (wanted - velocity) * agility
}

// The velocity that would take someone to their spot if they had the hotel to themselves.
pub fn toward_spot(wayfinder: Wayfinder, place: Vector, venue: Venue, spot: Vector) -> Vector {
  if venue.bay_has(place) { return ((spot - place) * 3.0).at_most(guest_pace) }
  wayfinder.heading(place, venue) * guest_pace
}

// Bodies sorted into squares of a meter, so that each need only look at those nearby. Each square
// is a linked list, which -1 ends.
pub type Neighbors { first: List<i32>, next: List<i32> }

const columns = 44
const rows = 26

pub fn Neighbors.new(bodies: [Body]) -> Neighbors {
  var first = List.filled(columns * rows, i32(-1)), next = List.filled(bodies.size, i32(-1))
  for i, body in bodies {
    square = square_at(body.place)
    next[i] = first[square]
    first[square] = i32(i)
  }

  Neighbors { first, next }
}

fn square_at(place: Vector) -> Int {
  place.y.floor().to_int_clamped(1, rows - 2) * columns
    + place.x.floor().to_int_clamped(1, columns - 2)
}

// What the people round a body add to its velocity.
pub fn Neighbors.jostle(self, bodies: [Body], body: Body) -> Vector {
  var total = Vector {}
  middle = square_at(body.place)
  for row in -1..=1 {
    for column in -1..=1 {
      var other = @first[middle + row * columns + column]
      while other >= 0 {
        total += give_way(body, bodies[other])
        other = @next[other]
      }
    }
  }

  total.at_most(guest_pace * 0.8)
}

// People keep their distance, and pass oncoming walkers on the right. The lanes come from that
// alone.
fn give_way(body: Body, other: Body) -> Vector {
  away = body.place - other.place
  distance = away.length()
  if distance >= walking_room { return Vector {} }

  is_walking = body.velocity.length() > 2.0 and other.velocity.length() > 2.0
  closeness = max(1.0 - distance / (if is_walking { walking_room } else { standing_room }), 0.0)
  push = away.with_length(3.0 * closeness)

  is_oncoming = body.velocity.dot(other.velocity) < 0.0 and body.velocity.dot(away) < 0.0
  if is_oncoming {
    push + body.velocity.rightward().with_length(3.0 * closeness)
  } else {
    push
  }
}
