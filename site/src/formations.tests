import ./helpers { session_of }
import ./hotel { Venue }
import ./schedule { Activity }
import ./walls { is_clear }

test "every guest has a spot of their own, in the bay and off the platform" {
  venue = each(Venue.all)
  session = session_of(:magicians, 0, each(Activity.all), venue)
  for seat in 0..track_size {
    place = spot(session, seat, 100)
    expect venue.bay_has(place) and place.distance_to(venue.anchor()) > hotel.platform_radius
    expect is_clear(hotel.fixed_walls, place.to_point(), place.to_point())
    for other in 0..seat { expect place.distance_to(spot(session, other, 100)) > 0.4 }
  }
}

test "a line moves up a place each second, and its first guest goes to the back" {
  line = session_of(:magicians, 0, :line, :foyer)

  // Neighbors lean opposite ways, so these compare guests who are two places apart.
  expect spot(line, 22, 60) == spot(line, 20, 0)
  expect spot(line, 1, 60) == spot(line, 79, 0)
}
