import ./helpers { all_floors }
import ./walls { Point, is_clear, walk }
import ./weekend { Weekday }

const divider = hotel.wall(16_850, 1_000, 17_150, 18_000)

// How far it is to a venue's microphone for someone who follows the headings, up to 100 meters.
fn meters_walked(walls: [Wall], from: Vector, venue: Venue) -> F64 {
  wayfinder = Wayfinder(walls)
  var place = from, walked = 0.0
  while place.distance_to(venue.microphone()) > 0.1 and walked < 100.0 {
    step = wayfinder.heading(place, venue) * 0.1
    place = Vector.of(walk(walls, place.to_point(), step.to_step()))
    walked += 0.1
  }

  walked
}

expect F64(columns) * cell_size == hotel.width and F64(rows) * cell_size == hotel.height

test "the way across an open floor is nearly straight" {
  // The microphones are 20 meters apart one way and 22 the other, which makes 29.7.
  expect 29.5 < meters_walked(hotel.fixed_walls, Venue.rose.microphone(), :velvet) < 30.5
}

test "the way goes round a partition" {
  // A string pulled tight round the partition's end would be 33.6 meters long.
  walls = hotel.fixed_walls + [divider]
  expect 33.6 < meters_walked(walls, Venue.rose.microphone(), :crystal) < 39.0
}

test "every venue can be reached from the garden" {
  walls = hotel.fixed_walls + [divider]
  expect meters_walked(walls, Vector(2.0, 2.0), each(Venue.all)) < 60.0
}

test "there's a way out of the corner where Sunday's partitions cross" {
  walls = hotel.fixed_walls + Weekday.sunday.listing.plan().partitions

  // It's 14.4 meters in a straight line.
  expect 14.0 < meters_walked(walls, Vector(21.66, 12.66), :rose) < 16.0
}

// It starts near a corner of each cell, since someone can stand there when the middle is by a wall.
test "the headings lead to every venue, from wherever someone can stand on any floor" {
  set_time_limit(120s)
  walls = each(all_floors())
  wayfinder = Wayfinder(walls)
  corners = [Vector(-0.2, -0.2), Vector(0.2, -0.2), Vector(-0.2, 0.2), Vector(0.2, 0.2)]
  for cell in 0..columns * rows {
    places = corners.map(corner => (middle_of(cell) + corner).to_point())
    start = places.first_where(place => is_clear(walls, place, place)) else continue
    for venue in Venue.all { expect leads_to(wayfinder, walls, start, venue) }
  }
}

fn leads_to(wayfinder: Wayfinder, walls: [Wall], start: Point, venue: Venue) -> Bool {
  var place = start
  for _ in 0..300 {
    if venue.bay_has(Vector.of(place)) { return true }
    place = walk(walls, place, (wayfinder.heading(Vector.of(place), venue) * 0.3).to_step())
  }

  false
}
