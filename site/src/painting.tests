import test_tabs { BrowserTab, TestColor, css, open_blank_tab, open_tab, wait }
import ./day { Day }
import ./helpers { color_at, honey, send_to, start_day, violet }
import ./notices { notices_at }
import ./paint/cards { Card }
import ./schedule { Convention }
import ./understudy
import ./vector { Vector }
import ./weekend { Weekday }

with test_tabs

// The claims stop at the places that the painter is given.
test "guests are painted where they stand, in their own convention's color" {
  set_time_limit(180s)
  weekday = each(Weekday.all)

  // With less motion, the demonstration stands still seven seconds into the day.
  tab = open_blank_tab()
  tab.set_reduced_motion(true)
  tab.resize(2000, 1100)
  tab.visit("/")
  tab.set_frame_rate(4)
  tab.click(weekday.label)
  wait(250ms)
  var twin = Day(weekday.listing.plan())
  for _ in 0..210 { understudy.play_tick(edit twin) }

  guests = twin.crowd.guests
  in_view = List.filled_by(guests.size, i => i).filter(i => is_in_full_view(twin, i))
  expect in_view.any(i => guests[i].is_hurrying()) and in_view.any(i => not guests[i].is_hurrying())
  expect Set.of(in_view.map(i => guests[i].ticket.track)).size == guests.size / 80
  for i in in_view {
    expect has_coat_at(tab, twin.crowd.place_of(i), guests[i].ticket.convention)
  }
}

// Nobody is just in front of them, and they're clear of the notices, and of the cues round her and
// her microphone.
fn is_in_full_view(today: Day, guest: Int) -> Bool {
  place = today.crowd.place_of(guest)
  others = today.crowd.floor.guests.map(other => Vector.of(other) - place)
  others.count(offset => offset.x.abs() < 0.4 and 0.0 <= offset.y < 1.1) == 1
    and place.distance_to(today.crowd.coordinator()) > 4.0
    and place.distance_to(today.talks[0].venue.microphone()) > 4.0
    and notices_at(today.crowd.program, today.crowd.tick).all(notice => {
      offset = place - Card.at(notice.from, :wide, 38.0).middle
      offset.x.abs() > 2.7 or offset.y.abs() > 1.1
    })
}

// A guest hops up to 14 centimeters as they walk.
fn has_coat_at(tab: BrowserTab, place: Vector, convention: Convention) -> Bool {
  coat = if convention == :beekeepers { honey } else { violet }
  [-0.02, 0.04, 0.1].any(hop => color_at(tab, place.x, place.y - hop) == coat)
}

// Where a color's ink begins and ends on the Rose Stage's sign.
fn ink_on_sign(tab: BrowserTab, is_ink: fn(TestColor) -> Bool) -> (F64, F64)? {
  xs = List.filled_by(200, i => 7.0 + 0.05 * F64(i))
  first = try xs.first_where(x => is_ink(color_at(tab, x, 0.5)))
  (first, try xs.last_where(x => is_ink(color_at(tab, x, 0.5))))
}

fn is_cream(color: TestColor) -> Bool { color.r > 120 and 3 < color.r - color.b < 35 }
fn is_violet(color: TestColor) -> Bool { color.b > 140 and color.b - color.g > 50 }

test "a sign keeps its venue's name beside the talk's title, even when she's held up below it" {
  set_time_limit(180s)
  tab = start_day(label: "Saturday")
  tab.set_frame_rate(4)
  alone = ink_on_sign(tab, is_cream) else panic("the sign has no name")
  expect alone.1 - alone.0 > 2.5 and ink_on_sign(tab, is_violet) is none

  tab.press("space")
  send_to(tab, 12.0, 2.0)
  wait(12s)
  name = ink_on_sign(tab, is_cream) else panic("the sign has no name")
  title = ink_on_sign(tab, is_violet) else panic("the sign has no title")
  expect ((name.1 - name.0) - (alone.1 - alone.0)).abs() < 0.2
  expect 7.2 < name.0 and name.1 < title.0 and title.0 + 4.5 < title.1 < 16.8

  // She rides in with the audience, and ends up by the wall, just east of the name.
  letters = List.filled_by(30, i => name.0 + 0.09 * F64(i))
  before = letters.map(x => color_at(tab, x, 0.5))
  wait(5s)
  expect tab.has_text(css(".coach"), "small talk")
  expect letters.map(x => color_at(tab, x, 0.5)) == before
}

test "the demonstration stands still for someone who has asked for less motion" {
  is_reduced = each(true, false)
  tab = open_tab("/")
  tab.set_reduced_motion(is_reduced)
  tab.set_frame_rate(10)
  wait(200ms)
  before = across_first_stream(tab)
  wait(1s)
  expect (across_first_stream(tab) == before) == is_reduced
}

fn across_first_stream(tab: BrowserTab) -> List<TestColor> {
  List.filled_by(8, i => color_at(tab, 10.0, 9.2 + 0.25 * F64(i)))
}

test "a stream glows only while she's showing its badge" {
  tab = start_day()
  send_to(tab, 12.0, 16.0)
  wait(6s)
  glowing = across_first_stream(tab).map(color => color.r).min()
  tab.press("space")
  wait(200ms)
  plain = across_first_stream(tab).map(color => color.r).min()
  expect (glowing else 0) > 55 and (plain else 255) < 35
}
