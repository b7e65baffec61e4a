import ./hotel { Venue }
import ./schedule { Activity, Convention }

fn session(convention: Convention, start_second: u16, activity: Activity, venue: Venue) -> Session {
  Session { convention, track: 0, start_second, activity, venue, title: "" }
}

// The beekeepers come in from the garden as the magicians go out to it, by the same door.
const swap: List<Session> = [
  session(:beekeepers, 0, :mingle, :garden),
  session(:magicians, 0, :mingle, :rose),
  session(:beekeepers, 16, :talk, :opal),
  session(:magicians, 16, :line, :garden),
]

const out_of_the_way = Vector(22.0, 23.0)

fn run(edit crowd: Crowd, seconds: Int) {
  for _ in 0..seconds * ticks_per_second { crowd.advance() }
}

test "two crowds get past each other in a doorway, and everyone reaches their own session" {
  var crowd = Crowd(swap, hotel.fixed_walls, out_of_the_way)
  run(edit crowd, 22)
  for i, guest in crowd.guests {
    venue: Venue = if guest.ticket.convention == :beekeepers { :opal } else { :garden }
    expect venue.bay_has(crowd.place_of(i))
  }

  expect (crowd.floor.inside, crowd.floor.outside) == (80, 80)
}

test "a partition from wall to wall holds back a whole crowd" {
  barrier = hotel.wall(16_850, 0, 17_150, 26_000)
  var crowd = Crowd(swap, hotel.fixed_walls + [barrier], out_of_the_way)
  run(edit crowd, 22)
  expect crowd.floor.guests.all(place => place.x < 16_850)
}
