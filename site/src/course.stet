// The coordinator's way to a place that the player has pressed. It goes by the walls alone, since
// which stream to ride is the player's choice.
import ./hotel
import ./vector { Vector }
import ./walls { Point, Wall, closest_approach, is_clear, is_open, shoulder }

// She counts as having arrived this many meters from her destination.
const near_enough = 0.3

// She aims this many millimeters wide of a corner, so that the next stretch opens before she's
// there.
const berth = shoulder + 120

// A place to make for, and how many meters are left from it to the destination.
data Waypoint { place: Point, meters_left: F64 }

// It has the way from everywhere, so it still holds when a stream has carried her off.
pub type Course { walls: List<Wall>, pub readonly destination: Point, waypoints: List<Waypoint> }

pub fn Course.new(take walls: List<Wall>, pressed: Point) -> Course {
  claim can_stand_at(walls, result.destination)
  claim if can_stand_at(walls, pressed) { result.destination == pressed }

  destination = nearest_floor(walls, pressed)
  Course { waypoints: waypoints_to(walls, destination), walls, destination }
}

// Which way to walk from here, with a length of one, or none if she has arrived.
pub fn Course.heading(self, from: Point) -> Vector? {
  if meters_between(from, @destination) <= near_enough { return none }
  (Vector.of(@next_place(from)) - Vector.of(from)).with_length(1.0)
}

// Of two equal ways this takes the first. One step along it makes it the shorter, so she keeps to
// it.
fn Course.next_place(self, from: Point) -> Point {
  if is_open(@walls, from, @destination) { return @destination }

  ahead = @waypoints.filter(next => next.place != from and is_open(@walls, from, next.place))
  best = ahead.min_by(next => next.meters_from(from)) else panic("a place is walled off")
  best.place
}

fn Waypoint.meters_from(self, from: Point) -> F64 { meters_between(from, @place) + @meters_left }

fn meters_between(from: Point, to: Point) -> F64 { Vector.of(from).distance_to(Vector.of(to)) }

// A shortest way turns only at the corners of walls, so this is Dijkstra's search among those.
fn waypoints_to(walls: [Wall], destination: Point) -> List<Waypoint> {
  corners = walls.flat_map(wall => crossings(wall.x_edges(berth), wall.y_edges(berth)))
  var waiting = corners
    .filter(place => can_stand_at(walls, place))
    .map(place => Waypoint { place, meters_left: F64.infinity() })
  var settled = List<Waypoint>(), latest = Waypoint { place: destination, meters_left: 0.0 }
  loop {
    for edit other in waiting {
      meters = latest.meters_from(other.place)
      if meters < other.meters_left and is_open(walls, other.place, latest.place) {
        other.meters_left = meters
      }
    }

    waiting.sort_by(other => -other.meters_left)
    latest = waiting.pop() else return settled
    settled.push(latest)
  }
}

// The nearest floor is straight out from the face of a wall, or at a corner that faces make.
fn nearest_floor(walls: [Wall], pressed: Point) -> Point {
  if can_stand_at(walls, pressed) { return pressed }

  xs = [pressed.x] + walls.flat_map(wall => wall.x_edges(closest_approach))
  ys = [pressed.y] + walls.flat_map(wall => wall.y_edges(closest_approach))
  floor = crossings(xs, ys).filter(place => can_stand_at(walls, place))
  floor.min_by(place => meters_between(pressed, place)) else panic("the hotel has no floor")
}

fn crossings(xs: [Int], ys: [Int]) -> List<Point> { xs.flat_map(x => ys.map(y => Point { x, y })) }

// A drag can leave the canvas, and there's no getting to the far side of the hotel's outer walls.
fn can_stand_at(walls: [Wall], place: Point) -> Bool {
  0.0 < Vector.of(place).x < hotel.width
    and 0.0 < Vector.of(place).y < hotel.height
    and is_clear(walls, place, place)
}
