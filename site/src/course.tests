import random
import ./crowd { Crowd }
import ./helpers { all_floors }
import ./hotel
import ./schedule { ticks_per_second }
import ./season { BookingNumber, booking }
import ./walls { is_clear }
import ./weekend { Weekday }

fn walls_on(weekday: Weekday) -> List<Wall> {
  hotel.fixed_walls + weekday.listing.plan().partitions
}

fn empty_hotel(weekday: Weekday, start: Vector) -> Crowd { Crowd([], walls_on(weekday), start) }

// Her place at every tick after one press, until half a second after she has stopped walking. It's
// cut short after a minute.
fn walk_after_press(start: Crowd, pressed: Vector) -> List<Vector> {
  course = Course(start.floor.walls, pressed.to_point())
  var crowd = copy start, places: List<Vector> = [start.coordinator()]
  while course.heading(crowd.floor.coordinator) is some(heading) {
    if places.size > 60 * ticks_per_second { return places }
    crowd.advance(:beekeepers, heading)
    places.push(crowd.coordinator())
  }

  for _ in 0..ticks_per_second / 2 {
    crowd.advance(:beekeepers, Vector {})
    places.push(crowd.coordinator())
  }

  places
}

// How long it is until she's within half a meter of a place for good.
fn seconds_to(places: [Vector], goal: Vector) -> F64 {
  last_away = places.find_last_where(place => place.distance_to(goal) > 0.5) else return 0.0
  if last_away == places.size - 1 { 1.0e9 } else { F64(last_away + 1) / F64(ticks_per_second) }
}

test "on Saturday she goes north of the partition, through the crowd" {
  plan = Weekday.saturday.listing.plan()
  goal = Vector(22.0, 15.0)
  places = walk_after_press(Crowd(plan.program, walls_on(:saturday), plan.start), goal)
  expect seconds_to(places, goal) <= 11.0
  expect places.any(place => (place.x - 27.0).abs() < 0.15 and place.y < 11.5)
}

test "between two equal ways she picks one, and never turns back" {
  (weekday, start, goal, meters, seconds) = each(
    (Weekday.sunday, Vector(20.0, 11.5), Vector(24.0, 14.5), 17.5, 14.0),
    (Weekday.friday, Vector(12.0, 13.0), Vector(4.0, 13.0), 9.0, 8.0),
  )
  places = walk_after_press(empty_hotel(weekday, start), goal)
  expect seconds_to(places, goal) <= seconds

  string = TightString(walls_on(weekday), goal)
  expect (string.length_from(start) - meters).abs() < 0.05
  for tick in 0..ticks_per_second {
    expect string.length_from(places[tick + 1]) < string.length_from(places[tick])
  }
}

test "across Friday's open floor she walks straight" {
  goal = Vector(20.0, 13.0)
  places = walk_after_press(empty_hotel(:friday, Vector(12.0, 13.0)), goal)
  expect places.all(place => place.y == 13.0) and seconds_to(places, goal) < 4.6
}

test "a press on a partition, on a sign or off the canvas takes her to the nearest floor" {
  (pressed, nearest, seconds) = each(
    (Vector(27.1, 20.0), Vector(27.331, 20.0), 7.0),
    (Vector(32.0, 25.5), Vector(32.0, 24.819), 9.0),
    (Vector(60.0, 40.0), Vector(42.819, 24.819), 11.0),
  )
  expect Course(walls_on(:saturday), pressed.to_point()).destination == nearest.to_point()
  places = walk_after_press(empty_hotel(:saturday, Vector(33.0, 15.0)), pressed)
  expect seconds_to(places, nearest) <= seconds
}

test "when a stream has carried her off, she goes on from where she is" {
  plan = Weekday.friday.listing.plan()

  // The beekeepers pour out of the garden by the doorway that she makes for.
  goal = Vector(4.0, 12.5)
  places = walk_after_press(Crowd(plan.program, walls_on(:friday), plan.start), goal)
  expect places.any(place => place.x > 15.0) and seconds_to(places, goal) < 50.0
}

// The shortest way to one place: a string that's pulled tight round the walls' own corners. It
// shares no geometry with the game. `lengths` has the length of string from each of `pegs`.
data TightString { walls: List<Wall>, pegs: List<Vector>, lengths: List<F64> }

fn TightString.new(walls: List<Wall>, goal: Vector) -> TightString {
  pegs = [goal] + walls.flat_map(wall => corners_of(wall, 1))
  var string = TightString {
    walls,
    lengths: List.filled_by(pegs.size, i => F64(min(i, 1)) * 1.0e9),
    pegs,
  }

  loop {
    lengths = string.pegs.map(peg => string.length_from(peg))
    if lengths == string.lengths { return string }
    string.lengths = lengths
  }
}

fn TightString.length_from(self, place: Vector) -> F64 {
  var shortest = 1.0e9
  for i, peg in @pegs {
    length = place.distance_to(peg) + @lengths[i]
    if length < shortest and not @walls.any(wall => comes_within(wall, 0, place, peg)) {
      shortest = length
    }
  }

  shortest
}

fn corners_of(wall: Wall, gap: Int) -> List<Vector> {
  [wall.left - gap, wall.right + gap].flat_map(
    x => [wall.top - gap, wall.bottom + gap].map(y => Vector.of(Point { x, y }))
  )
}

// Whether some part of a line is within `gap` millimeters of a wall along both axes at once.
fn comes_within(wall: Wall, gap: Int, from: Vector, to: Vector) -> Bool {
  across = shares_between(from.x, to.x, wall.left - gap, wall.right + gap)
  down = shares_between(from.y, to.y, wall.top - gap, wall.bottom + gap)
  max(max(across.0, down.0), 0.0) <= min(min(across.1, down.1), 1.0)
}

// From how far along a line, and until how far, it's between two edges.
fn shares_between(from: F64, to: F64, low: Int, high: Int) -> (F64, F64) {
  (first, last) = (F64(low) / 1000.0 - from, F64(high) / 1000.0 - from)
  if from == to {
    return if first <= 0.0 <= last { (0.0, 1.0) } else { (1.0, 0.0) }
  }

  (min(first / (to - from), last / (to - from)), max(first / (to - from), last / (to - from)))
}

fn is_floor(walls: [Wall], place: Vector) -> Bool {
  0.0 < place.x < 44.0
    and 0.0 < place.y < 26.0
    and is_clear(walls, place.to_point(), place.to_point())
}

// She may take a fifth longer than the shortest way does at her own pace, plus a second.
fn expect_prompt_arrival(start: Crowd, string: TightString) {
  goal = string.pegs[0]
  allowed = string.length_from(start.coordinator()) / 1.7 * 1.2 + 1.0
  expect seconds_to(walk_after_press(start, goal), goal) <= allowed < 60.0
}

// These are as close as she can get to each corner of a wall, and to the middle of each face.
fn tight_spots(walls: [Wall]) -> List<Vector> {
  walls
    .flat_map(wall => {
      corners = corners_of(wall, 181)
      corners + [(0, 1), (0, 2), (1, 3), (2, 3)].map(((a, b)) => (corners[a] + corners[b]) / 2.0)
    })
    .filter(place => is_floor(walls, place))
}

test "one press gets her promptly from any tight spot to any other, on every floor" {
  set_time_limit(300s)
  walls = each(all_floors())
  spots = tight_spots(walls)
  strings = spots.map(goal => TightString(walls, goal))
  expect spots.size > 40
  for spot in spots {
    start = Crowd([], walls, spot)
    for string in strings { expect_prompt_arrival(start, string) }
  }
}

// Her steps are whole millimeters, so on so slight a slant she makes no headway sideways.
test "she doesn't catch on a corner that her line only just clears" {
  walls = walls_on(:friday)
  goal = Vector(14.044, 19.282)
  expect_prompt_arrival(empty_hotel(:friday, Vector(34.297, 19.463)), TightString(walls, goal))

  // The first line passes the end of a partition, and the second a doorpost.
  (corner, along, clear) = each(
    (Vector(27.33, 19.32), Vector(-1.0, 0.0), Vector(0.0, -1.0)),
    (Vector(7.33, 15.18), Vector(0.0, -1.0), Vector(1.0, 0.0)),
  )
  for behind in -3..=3 {
    start = empty_hotel(:friday, corner - along * 2.0 + clear * (0.001 * F64(behind)))
    for ahead in 0..60 by 3 {
      beyond = corner + along * 6.0 + clear * (0.001 * F64(ahead))
      expect_prompt_arrival(start, TightString(walls, beyond))
    }
  }
}

// Generated numbers lean toward a few values, so places are drawn evenly from a generated seed.
fn drawn_floor(walls: [Wall], edit dice: random.Rng) -> Vector {
  loop {
    place = Vector.of(Point { x: dice.below(44_000), y: dice.below(26_000) })
    if is_floor(walls, place) { return place }
  }
}

test "one press gets her promptly from anywhere to anywhere" (weekday: Weekday, seed: u32) {
  expect_prompt_trips(walls_on(weekday), seed)
}

test "one press gets her promptly anywhere in the season's layouts" (
  number: BookingNumber,
  seed: u32,
) {
  expect_prompt_trips(hotel.fixed_walls + booking(number).layout.partitions(), seed)
}

fn expect_prompt_trips(walls: List<Wall>, seed: u32) {
  var dice = random.new(seed)
  start = Crowd([], walls, drawn_floor(walls, edit dice))
  for _ in 0..4 {
    expect_prompt_arrival(start, TightString(walls, drawn_floor(walls, edit dice)))
  }
}

test "she heads straight for a place just when the line is open" (weekday: Weekday, seed: u32) {
  var dice = random.new(seed)
  walls = walls_on(weekday)
  goal = drawn_floor(walls, edit dice)
  course = Course(walls, goal.to_point())
  for _ in 0..50 {
    place = drawn_floor(walls, edit dice)
    heading = course.heading(place.to_point()) else continue
    is_straight = heading == (goal - place).with_length(1.0)

    // She can stand 181 millimeters from a wall, and a line that's just that close may go either
    // way.
    if walls.any(wall => comes_within(wall, 180, place, goal)) { expect not is_straight }
    if not walls.any(wall => comes_within(wall, 182, place, goal)) { expect is_straight }
  }
}

test "any press means the nearest place where she can stand" {
  set_time_limit(120s)
  walls = each(all_floors())

  // The nearest place to a wall's inside is on the rim round some wall.
  rim = walls.flat_map(rim_of).filter(place => is_floor(walls, place))
  near_corners =
    walls.flat_map(wall => [-100, 0, 100, 180, 181].flat_map(gap => corners_of(wall, gap)))
  all_over = List.filled_by(50 * 32, i => Vector(F64(i % 50) - 2.9, F64(i / 50) - 2.95))
  for pressed in near_corners + all_over {
    chosen = Vector.of(Course(walls, pressed.to_point()).destination)
    expect is_floor(walls, chosen)
    if is_floor(walls, pressed) {
      expect chosen.to_point() == pressed.to_point()
    } else {
      expect rim.all(other => chosen.distance_to(pressed) < other.distance_to(pressed) + 0.001)
    }
  }
}

// Places all round a wall, as close to it as she can get, and at most 5 centimeters apart.
fn rim_of(wall: Wall) -> List<Vector> {
  corners = corners_of(wall, 181)
  [(0, 1), (0, 2), (1, 3), (2, 3)].flat_map(((a, b)) => {
    steps = (corners[a].distance_to(corners[b]) / 0.05).ceil().to_int() else panic("not a length")
    List.filled_by(steps + 1, i => corners[a] + (corners[b] - corners[a]) * (F64(i) / F64(steps)))
  })
}
