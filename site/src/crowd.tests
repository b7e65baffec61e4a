import ./day { Plan }
import ./helpers { session_of }
import ./schedule { Seat }
import ./season { BookingNumber, booking }
import ./walls { Point, is_clear, is_in_sight }
import ./weekend { Weekday }

// The beekeepers come in from the garden as the magicians go out to it, by the same door.
const swap: List<Session> = [
  session_of(:beekeepers, 0, :mingle, :garden),
  session_of(:magicians, 0, :mingle, :rose),
  session_of(:beekeepers, 16, :talk, :opal),
  session_of(:magicians, 16, :line, :garden),
]

const out_of_the_way = Vector(22.0, 23.0)

fn run(
  edit crowd: Crowd,
  seconds: Int,
  showing: Convention = :beekeepers,
  heading: Vector = Vector {},
) {
  for _ in 0..seconds * ticks_per_second { crowd.advance(showing, heading) }
}

test "two crowds get past each other in a doorway, and everyone reaches their own session" {
  var crowd = Crowd(swap, hotel.fixed_walls, out_of_the_way)
  run(edit crowd, 22)
  for i, guest in crowd.guests {
    venue: Venue = if guest.ticket.convention == :beekeepers { :opal } else { :garden }
    expect venue.bay_has(crowd.place_of(i))
  }

  expect (crowd.floor.inside, crowd.floor.outside) == (80, 80)
}

test "a venue belongs to the latest session that has called anyone to it" {
  var crowd = Crowd(swap, hotel.fixed_walls, out_of_the_way)
  expect crowd.session_at(:garden) == swap[0] and crowd.session_at(:opal) is none
  run(edit crowd, 2)
  expect crowd.session_at(:garden) == swap[3] and crowd.session_at(:opal) == swap[2]
}

test "a partition from wall to wall holds back a whole crowd" {
  barrier = hotel.wall(16_850, 0, 17_150, 26_000)
  var crowd = Crowd(swap, hotel.fixed_walls + [barrier], out_of_the_way)
  run(edit crowd, 22)
  expect crowd.floor.guests.all(place => place.x < 16_850)
}

// One convention crosses the ballroom from corner to corner, and she stands in its way.
fn in_a_stream_of(convention: Convention) -> Crowd {
  program = [session_of(convention, 0, :mingle, :rose), session_of(convention, 15, :talk, :velvet)]
  Crowd(program, hotel.fixed_walls, middle)
}

const middle = Vector(22.0, 13.0)

fn nearest_guest(crowd: Crowd) -> F64 {
  distances = crowd.floor.guests.map(place => Vector.of(place).distance_to(crowd.coordinator()))
  distances.min() else panic("there are no guests")
}

test "a stream carries someone who wears its badge" {
  convention = each(Convention.all)
  var crowd = in_a_stream_of(convention)
  run(edit crowd, 5, showing: convention)
  expect crowd.current(convention).footing(Vector(1.0, 1.0)) == :riding
  expect crowd.current(convention).footing(Vector(-1.0, -1.0)) == :swept_away
  run(edit crowd, 3, showing: convention)
  expect Venue.velvet.bay_has(crowd.coordinator())
}

test "a stream parts round a stranger, and never moves her" {
  convention = each(Convention.all)
  var crowd = in_a_stream_of(convention), closest = 99.0
  for _ in 0..12 * ticks_per_second {
    crowd.advance(convention.other(), Vector {})
    closest = min(closest, nearest_guest(crowd))
  }

  expect crowd.coordinator() == middle
  expect 0.5 < closest < badge.reach
}

test "a flip turns a current into a gap, and another turns it back" {
  var crowd = in_a_stream_of(:magicians)
  run(edit crowd, 4, showing: :magicians)
  expect crowd.gait.velocity.length() > 3.0
  run(edit crowd, 1, showing: :beekeepers)
  expect crowd.gait.velocity.length() < 0.1 and nearest_guest(crowd) > 0.5
  run(edit crowd, 1, showing: :magicians)
  expect crowd.gait.velocity.length() > 3.0
}

test "a standing audience holds up a colleague, and lets a stranger through" {
  audience =
    Crowd([session_of(:beekeepers, 0, :talk, :crystal)], hotel.fixed_walls, Vector(22.0, 5.8))
  var colleague = copy audience, stranger = copy audience
  run(edit colleague, 2, showing: :beekeepers, heading: Vector(0.0, -1.0))
  run(edit stranger, 2, showing: :magicians, heading: Vector(0.0, -1.0))
  expect colleague.coordinator().y > 4.3
    and colleague.current(:beekeepers).footing(Vector(0.0, -1.0)) == :held_up
  expect stranger.coordinator().y < 2.7
}

// The claims let a crowd's next state depend on its present one, so they'd allow a crowd that
// remembered an old badge, or was slow to notice a new one. These two tests don't.
test "a badge that nobody was near enough to read leaves no trace in the crowd" {
  var steady = Crowd(swap, hotel.fixed_walls, out_of_the_way)
  var fidgety = copy steady
  for tick in 0..90 {
    steady.advance(:beekeepers, Vector(1.0, 0.0))
    fidgety.advance(if tick % 3 == 0 { :beekeepers } else { :magicians }, Vector(1.0, 0.0))
    expect steady == fidgety
  }
}

test "everyone within two meters reacts to a badge at once, whatever she showed before" {
  earlier = each(Convention.all)
  var crowd = Crowd(swap, hotel.fixed_walls, Vector(7.0, 9.25)), reacted = Set<Convention>()
  for _ in 0..5 * ticks_per_second {
    futures = Convention.all.map(showing => crowd.advanced(showing, Vector {}))
    for i, guest in crowd.guests {
      own = guest.ticket.convention
      away = crowd.place_of(i) - crowd.coordinator()

      // This is how much more they shun a stranger than a colleague.
      shunning = futures[Int(own.other())].guests[i].velocity - futures[Int(own)].guests[i].velocity
      if away.length() < 2.0 {
        expect shunning.dot(away) > 0.0
        reacted.add(own)
      } else {
        expect shunning == Vector {}
      }
    }

    crowd.advance(earlier, Vector {})
  }

  expect reacted.size == 2
}

// The same crowd, with her put down at a place unless there's a wall there.
fn with_her_at(take crowd: Crowd, place: Vector) -> Crowd {
  if not is_clear(crowd.floor.walls, place.to_point(), place.to_point()) { return crowd }
  floor = Floor(crowd.floor.walls, crowd.floor.guests, place.to_point())
  Crowd { ..crowd, floor }
}

// One track of a real day, shortly before it's called from one of its sessions to the next.
fn before_trip(plan: Plan, trip: Int) -> Crowd {
  later = plan.program.filter(listed => listed.start_second > 0)
  to = later[trip % later.size]
  from = plan.program.last_where(
    listed => listed.track == to.track and listed.start_second < to.start_second
  ) else panic("a track has no opening session")
  program = [Session { ..from, start_second: 0 }, Session { ..to, start_second: 18 }]
  Crowd(program, hotel.fixed_walls + plan.partitions, plan.start)
}

test "wherever she stands in a guest's way, they're at their session 17 seconds after its call" (
  weekday: Weekday,
  trip: u8,
  seat: Seat,
  ahead: u8,
  aside: i8,
  showing: Convention,
) {
  set_time_limit(120s)
  expect_timely_trip(before_trip(weekday.listing.plan(), trip), seat, ahead, aside, showing)
}

test "a guest's trip takes no longer in the season" (
  number: BookingNumber,
  trip: u8,
  seat: Seat,
  ahead: u8,
  aside: i8,
  showing: Convention,
) {
  set_time_limit(120s)
  expect_timely_trip(before_trip(booking(number).plan(), trip), seat, ahead, aside, showing)
}

// She's put back in the guest's way at every tick, which is more than any player can do. The last
// guest sets off 7 seconds before a session, so 17 seconds makes them 10 late.
fn expect_timely_trip(take crowd: Crowd, seat: Seat, ahead: u8, aside: i8, showing: Convention) {
  var ticks_taken = 0
  venue = crowd.program[1].venue
  while ticks_taken == 0 or not venue.bay_has(crowd.place_of(seat)) {
    place = crowd.place_of(seat)
    onward = crowd.wayfinder.heading(place, venue)
    offset = onward * (0.2 + F64(ahead) / 255.0) + onward.rightward() * (F64(aside) / 128.0)
    crowd = with_her_at(crowd, place + offset)
    crowd.advance(showing, Vector {})
    if crowd.guests[seat].session == 1 { ticks_taken += 1 }
    expect ticks_taken <= 17 * ticks_per_second
  }
}

test "a stream in the garden doesn't carry her along the ballroom's side of the wall" {
  friday = Weekday.friday.listing.plan()
  post = Vector(7.35, 3.7)
  var crowd = Crowd(friday.program, hotel.fixed_walls + friday.partitions, post)
  run(edit crowd, 20, showing: :beekeepers)
  expect crowd.coordinator() == post
}

// Places a meter apart, all round each wall but the four outer ones.
fn along_walls(walls: [Wall]) -> List<Vector> {
  var places = List<Point>()
  for wall in walls[4..] {
    for y in wall.top..wall.bottom by 1_000 {
      for x in [wall.left - 200, wall.right + 200] { places.push(Point { x, y }) }
    }

    for x in wall.left..wall.right by 1_000 {
      for y in [wall.top - 200, wall.bottom + 200] { places.push(Point { x, y }) }
    }
  }

  places.map(Vector.of)
}

test "a guest with a wall between them neither reacts to her badge nor moves her" {
  set_time_limit(120s)
  plan = each(Weekday.all).listing.plan()
  var crowd = Crowd(plan.program, hotel.fixed_walls + plan.partitions, plan.start)
  for _ in 0..5 {
    run(edit crowd, 12)
    for post in along_walls(crowd.floor.walls) {
      expect_walls_to_hide_her(with_her_at(crowd, post))
    }
  }
}

fn expect_walls_to_hide_her(crowd: Crowd) {
  futures = Convention.all.map(showing => crowd.advanced(showing, Vector(0.0, 1.0)))
  var is_alone = true
  for i, place in crowd.floor.guests {
    if not is_in_sight(crowd.floor.walls, place, crowd.floor.coordinator) {
      expect futures[0].guests[i] == futures[1].guests[i]
    } else if crowd.place_of(i).distance_to(crowd.coordinator()) < 2.0 {
      is_alone = false
    }
  }

  if is_alone { expect futures[0].gait.velocity == futures[1].gait.velocity }
}
