import test_tabs { BrowserTab, TestColor, becomes_true, css, open_tab, wait }
import ./digits { digits_at }
import ./helpers {
  badge_text, color_at, follow_understudy, honey, sit_out_saturday, sit_out_sunday, start_booking,
  start_day, start_on_phone, tile, violet, wait_for_diagram, wait_in_steps, white, win_friday,
}
import ./picture { saved_picture }
import ./season { booking }
import ./vector { Vector }
import ./weekend { Weekday }

with test_tabs

const paper = TestColor { r: 246, g: 239, b: 223, a: 255 }
const stone = TestColor { r: 111, g: 104, b: 87, a: 255 }
const green = TestColor { r: 23, g: 121, b: 74, a: 255 }

fn flow_at(tab: BrowserTab, x: F64, y: F64) -> Str { flow_of(color_at(tab, x, y)) }

fn flow_of(color: TestColor) -> Str {
  if color.b > color.r {
    "magicians"
  } else if color.r - color.b > 50 {
    "beekeepers"
  } else {
    "none"
  }
}

test "the diagram has the day's flows, with the route that she really took on top" {
  set_time_limit(120s)
  tab = start_day()

  // She walks due north to the wall, which is 11.8 meters, and flips after the first 1.5. She flips
  // back there, and is standing at the second microphone when its turn comes, 14 seconds early.
  tab.key_down("up")
  wait(1s)
  tab.press("space")
  wait(7s)
  tab.key_up("up")
  tab.press("space")
  wait_for_diagram(tab)

  expect tab.texts(css("hgroup")) == ["Somebody had to shout 1 of 6 microphones, 14.0 s to spare"]
  expect tab.texts(css(".distances"))
    == ["From 8:00 am to 3:10 pm you rode 0 m, walked 12 m and made 2 flips."]
  expect color_at(tab, 12.0, 12.2) == honey and color_at(tab, 12.0, 9.0) == violet
  expect color_at(tab, 32.36, 24.0) == white
  expect flow_at(tab, 7.5, 9.3) == "beekeepers" and flow_at(tab, 36.5, 9.5) == "magicians"

  // The third leg has the magicians who came in from the lounge, and none of her walk.
  tab.click("3")
  expect tab.texts(css(".distances"))
    == ["From 9:20 am to 11:40 am you rode 0 m, walked 0 m and made 0 flips."]
  expect flow_at(tab, 36.5, 16.7) == "magicians" and color_at(tab, 12.0, 12.2) != honey
  tab.click("1")
  expect color_at(tab, 36.5, 16.7) == paper and color_at(tab, 12.0, 12.2) == honey

  tab.resize(1000, 700)
  expect color_at(tab, 12.0, 9.0) == violet

  // A saved picture is of the leg that's showing.
  first_leg = saved_picture(tab)
  expect tab.downloads().map(file => file.name) == ["ballroom-friday.png"]
  expect (first_leg.width, first_leg.height) == (2200, 1300)
  expect first_leg.color_at(12.0, 12.2) == honey and first_leg.color_at(12.0, 9.0) == violet
  expect flow_of(first_leg.color_at(7.5, 9.3)) == "beekeepers"
  expect first_leg.color_at(36.5, 16.7) == paper

  tab.click("Play again")
  expect tab.count(css(".missed")) == 0 and badge_text(tab) == "Beekeeper"
}

test "a won day survives one last flip, and leads on to the next" {
  set_time_limit(120s)
  tab = start_day()
  win_friday(tab)
  tab.press("space")
  expect tab.count(css(".reached")) == 6 and color_at(tab, 32.36, 24.0) == green

  total =
    tab.texts(css(".result")).sum(text => text.cut(' ').0.to_float() else panic("not a number"))
  expect tab.texts(css(".score")) == ["6 of 6 microphones, {total.to_fixed(1)} s to spare"]

  // Straight lines between the places pressed come to 176 meters. The five long ones, which she
  // rides from end to end, come to 89.
  [ridden, walked, flips] = tab.texts(css(".distances b"))
      .filter_map(text => text.cut(' ').0.to_int())
    else panic("there should be three figures")
  expect (ridden + walked - 176).abs() < 15 and ridden > 89 and flips == 5

  tab.click("On to Saturday")
  expect tab.texts(css(".facts")) == ["400 guests, 8 microphones"]
  tab.reload()
  expect tab.texts(css(".best"))
    == ["Your best: 6 of 6 microphones, {total.to_fixed(1)} s to spare"]
}

fn choices(tab: BrowserTab) -> List<Text> { tab.texts(css(".choices button")) }

test "winning Sunday leads on to booking 1" {
  set_time_limit(600s)
  tab = start_day(label: "Sunday")
  follow_understudy(tab, Weekday.sunday.listing.plan(), 10)
  wait_for_diagram(tab)
  expect choices(tab) == ["On to booking 1", "Play again"]
  tab.click("On to booking 1")
  expect tab.is_checked(tile(1)) and tab.is_visible("Open the doors")
}

test "a won booking names its picture, and leads on to the next" {
  set_time_limit(600s)
  tab = open_tab("/")
  start_booking(tab, 10)
  follow_understudy(tab, booking(10).plan(), 6, lead: 45)
  wait_for_diagram(tab)
  expect choices(tab) == ["On to booking 11", "Play again"]
  _ = saved_picture(tab)
  expect tab.downloads().map(file => file.name) == ["ballroom-booking-10.png"]
  tab.click("On to booking 11")
  expect tab.is_checked(tile(11)) and tab.texts(css(".facts")) == ["400 guests, 8 microphones"]
}

test "a booking's closing screen names it" {
  set_time_limit(480s)
  tab = start_on_phone("/#booking=21")
  wait_in_steps(20s)
  wait_for_diagram(tab)
  expect tab.texts(css("hgroup > :first-child")) == ["Booking 21"]
}

test "winning the last booking leads back to the season" {
  set_time_limit(600s)
  tab = open_tab("/")
  start_booking(tab, 30)
  follow_understudy(tab, booking(30).plan(), 10)
  wait_for_diagram(tab)
  expect tab.count(css(".reached")) == 10 and choices(tab) == ["Play again", "Back to the season"]
  tab.click("Back to the season")
  expect tab.is_checked(tile(30)) and tab.texts(css(".total"))[0].starts_with("1 of 30 won")
}

test "on a phone, one last tap on the floor doesn't throw the diagram away" {
  set_time_limit(120s)
  tab = start_day()
  tab.resize(390, 800)
  tab.set_frame_rate(4)
  expect becomes_true(90s, () => tab.count(css(".diagram")) == 1)
  tap_at(tab, 195.0, 360.0)
  expect tab.count(css(".diagram")) == 1
}

test "in each layout, taps leave a new diagram alone, and a second later the buttons work" {
  set_time_limit(240s)
  tab = start_day()
  tab.set_frame_rate(4)
  expect becomes_true(90s, () => tab.count(css(".diagram")) == 1)
  for (width, height) in [(320, 568), (800, 360), (1280, 800)] {
    tab.resize(width, height)
    for y in 10..height by 30 {
      tap_at(tab, 100.0, F64(y))
      expect tab.count(css(".diagram")) == 1
    }
  }

  wait(1s)
  tab.tap("Play again")
  expect tab.count(css(".diagram")) == 0
}

test "on a phone, no figure under the diagram breaks across two lines" {
  set_time_limit(240s)
  tab = start_day()
  wait_for_diagram(tab)
  for width in 320..=430 by 10 {
    tab.resize(width, 800)
    expect tab.bounding_boxes(css(".distances b")).count(box => box.height < 20.0) == 3
  }
}

// Taps a point of the window, whatever is there.
fn tap_at(tab: BrowserTab, x: F64, y: F64) {
  tab.finger_down(css("main"), x, y)
  tab.finger_up()
}

// Where a talk's microphone is, and how far its marker is moved east to make room for another's.
data Marker { x: F64, y: F64, shift: F64 }

fn Marker.new(x: F64, y: F64, shift: F64) -> Marker { Marker { x, y, shift } }

test "Saturday's diagram and picture mark all eight microphones" {
  set_time_limit(480s)
  tab = sit_out_saturday()
  wait_for_diagram(tab)
  expect tab.texts(css(".score")) == ["2 of 8 microphones, 30.0 s to spare"]
  expect tab.texts(css(".par")) == ["For an ovation, reach them all with 42 s to spare in total."]
  expect color_at(tab, 17.0, 9.5) == stone and color_at(tab, 27.0, 15.5) == stone
  expect_markers(
    tab,
    [2, 8],
    [
      Marker(12.0, 2.0, -0.65), Marker(32.0, 24.0, -0.65), Marker(12.0, 24.0, 0.0),
      Marker(32.0, 2.0, 0.0), Marker(22.0, 24.0, 0.0), Marker(22.0, 2.0, 0.0),
      Marker(12.0, 2.0, 0.65), Marker(32.0, 24.0, 0.65),
    ],
  )
  expect tab.downloads().map(file => file.name) == ["ballroom-saturday.png"]

  // The last leg is showing now. Its marker keeps its number, though it's the only one.
  tab.resize(2000, 1200, pixel_ratio: 2.0)
  expect number_at(32.0, 24.0, 0.03, (x, y) => color_at(tab, x, y)) == "8"
  tab.click("Whole day")
  expect [(11.35, 2.0), (12.65, 2.0), (31.35, 24.0), (32.65, 24.0)].map(
    place => number_at(place.0, place.1, 0.03, (x, y) => color_at(tab, x, y))
  ) == ["1", "7", "2", "8"]

  // These are the last 80 on the guest list, going from the Crystal Stage to the Mirror Stage.
  tab.resize(1280, 800)
  tab.click("1")
  expect flow_at(tab, 22.2, 8.5) == "magicians"
}

test "Sunday's diagram and picture mark all ten microphones" {
  set_time_limit(240s)
  tab = sit_out_sunday()
  wait_for_diagram(tab)
  expect tab.texts(css(".score")) == ["2 of 10 microphones, 27.0 s to spare"]
  expect tab.texts(css(".par")) == ["For an ovation, reach them all with 65 s to spare in total."]
  expect color_at(tab, 18.5, 13.0) == stone and color_at(tab, 22.0, 11.5) == stone
  expect_markers(
    tab,
    [2, 7],
    [
      Marker(32.0, 2.0, -1.3), Marker(12.0, 2.0, -0.65), Marker(32.0, 2.0, 0.0),
      Marker(12.0, 24.0, 0.0), Marker(22.0, 2.0, -0.65), Marker(22.0, 24.0, 0.0),
      Marker(12.0, 2.0, 0.65), Marker(32.0, 2.0, 1.3), Marker(32.0, 24.0, 0.0),
      Marker(22.0, 2.0, 0.65),
    ],
  )
  expect tab.downloads().map(file => file.name) == ["ballroom-sunday.png"]
}

test "every one of Sunday's legs has its tab in view" {
  set_time_limit(240s)
  tab = sit_out_sunday()
  wait_for_diagram(tab)
  expect_tabs_to_fit(tab, 800, 360)
  for width in 320..=1280 by 120 { expect_tabs_to_fit(tab, width, 600) }
  for width in 568..=928 by 120 { expect_tabs_to_fit(tab, width, 320) }
}

fn expect_tabs_to_fit(tab: BrowserTab, width: Int, height: Int) {
  tab.resize(width, height)
  expect not tab.overflows_horizontally(css("html, [role=tablist], [role=tab]"))
}

// Checks each microphone on the run sheet, the whole day's diagram, its picture and its own leg.
// `reached` has their numbers, from 1.
fn expect_markers(tab: BrowserTab, reached: [Int], markers: [Marker]) {
  expect tab.texts(css(".reached .order")) == reached.map(number => "{number}")
  expect tab.count(css(".missed")) == markers.size - reached.size
  verdicts =
    List.filled_by(markers.size, i => if reached.has(i + 1) { Mark.reached } else { :missed })

  whole_day = saved_picture(tab)
  for i, marker in markers {
    expect mark_at(marker.x + marker.shift, marker.y, (x, y) => color_at(tab, x, y)) == verdicts[i]
    expect mark_at(marker.x + marker.shift, marker.y, (x, y) => whole_day.color_at(x, y))
      == verdicts[i]
    expect number_at(marker.x + marker.shift, marker.y, 0.02, (x, y) => whole_day.color_at(x, y))
      == "{i + 1}"
  }

  for i, marker in markers {
    tab.click("{i + 1}")
    other = markers[(i + 1) % markers.size]
    expect mark_at(marker.x, marker.y, (x, y) => color_at(tab, x, y)) == verdicts[i]
    expect mark_at(other.x, other.y, (x, y) => color_at(tab, x, y)) == :absent
  }
}

type Mark = reached | missed | absent

// This looks between a marker's number and its rim, both above and below.
fn mark_at(x: F64, y: F64, look: fn(F64, F64) -> TestColor) -> Mark {
  colors = (look(x, y - 0.37), look(x, y + 0.38))
  if colors == (green, green) {
    :reached
  } else if colors == (white, white) {
    :missed
  } else {
    :absent
  }
}

// A marker's number is white on green, or red on white.
fn number_at(x: F64, y: F64, grain: F64, look: fn(F64, F64) -> TestColor) -> Text {
  is_white_on_green = mark_at(x, y, look) == :reached
  digits_at(
    Vector(x, y),
    0.46,
    grain,
    place => (look(place.x, place.y).b > 160) == is_white_on_green,
  )
}
