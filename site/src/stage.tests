import test_tabs { BrowserTab, open_blank_tab, wait }
import ./day { Day }
import ./helpers { color_at }
import ./schedule { Convention }
import ./understudy
import ./vector { Vector }
import ./weekend { Weekday }

with test_tabs

// The claims stop at the places that the painter is given.
test "guests are painted where they stand, in their own convention's color" {
  set_time_limit(180s)
  weekday = each(Weekday.all)

  // With less motion, the demonstration stands still seven seconds into the day.
  tab = open_blank_tab()
  tab.set_reduced_motion(true)
  tab.resize(2000, 1100)
  tab.visit("/")
  tab.set_frame_rate(4)
  tab.click(weekday.label)
  wait(250ms)
  var twin = Day(weekday.plan())
  for _ in 0..210 { understudy.play_tick(edit twin) }

  guests = twin.crowd.guests
  in_view = List.filled_by(guests.size, i => i).filter(i => is_in_full_view(twin, i))
  expect in_view.any(i => guests[i].is_hurrying()) and in_view.any(i => not guests[i].is_hurrying())
  expect Set.of(in_view.map(i => guests[i].ticket.track)).size == guests.size / 80
  for i in in_view {
    expect has_coat_at(tab, twin.crowd.place_of(i), guests[i].ticket.convention)
  }
}

// Nobody is just in front of them, and they're clear of the cues round her and her microphone.
fn is_in_full_view(today: Day, guest: Int) -> Bool {
  place = today.crowd.place_of(guest)
  others = today.crowd.floor.guests.map(other => Vector.of(other) - place)
  others.count(offset => offset.x.abs() < 0.4 and 0.0 <= offset.y < 1.1) == 1
    and place.distance_to(today.crowd.coordinator()) > 4.0
    and place.distance_to(today.talks[0].venue.microphone()) > 4.0
}

// A guest hops up to 14 centimeters as they walk.
fn has_coat_at(tab: BrowserTab, place: Vector, convention: Convention) -> Bool {
  [-0.02, 0.04, 0.1].any(hop => {
    color = color_at(tab, place.x, place.y - hop)
    (color.r, color.g, color.b)
      == if convention == :beekeepers { (255, 194, 51) } else { (185, 140, 255) }
  })
}
