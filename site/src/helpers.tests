import test_tabs { BrowserTab, TestColor, becomes_true, css, open_blank_tab, open_tab, wait }
import ./day { Day, Plan }
import ./hotel { Venue }
import ./layouts { Layout }
import ./schedule { Activity, Convention, Session }
import ./season { booking, booking_numbers }
import ./understudy
import ./walls { Wall }
import ./weekend { Weekday }

// The tests spell these out for themselves, so that a slip in the game's own would show.
pub const honey = TestColor { r: 255, g: 194, b: 51, a: 255 }
pub const violet = TestColor { r: 185, g: 140, b: 255, a: 255 }
pub const white = TestColor { r: 255, g: 255, b: 255, a: 255 }
pub const partition_cream = TestColor { r: 232, g: 220, b: 192, a: 255 }
pub const records_key = "ballroom-records"

// Three screens have a Mute button.
pub const opening_mute = `.is-briefing [aria-label="Mute"]`
pub const desk_mute = `.clock [aria-label="Mute"]`
pub const dialog_mute = `dialog [aria-label="Mute"]`

pub fn session_of(
  convention: Convention,
  start_second: u16,
  activity: Activity,
  venue: Venue,
  track: Int = 0,
) -> Session {
  Session { convention, track, start_second, activity, venue, title: "" }
}

// The three days, and then the bookings.
pub fn all_plans() -> List<Plan> {
  Weekday.all.map(weekday => weekday.listing.plan())
    + booking_numbers.map(number => booking(number).plan())
}

// The walls of each layout, which covers the three days and the season.
pub fn all_floors() -> List<List<Wall>> {
  Layout.all.map(layout => hotel.fixed_walls + layout.partitions())
}

// Few frames make a long game quick to test, and the rules don't depend on how many there are.
pub fn start_day(label: Str = "Friday") -> BrowserTab {
  tab = open_tab("/")
  tab.set_frame_rate(10)
  tab.click(label)
  tab.click("Open the doors")
  wait(100ms)
  tab
}

pub fn start_on_phone(address: Str) -> BrowserTab {
  tab = open_blank_tab()
  tab.add_touch_screen()
  tab.resize(390, 800)
  tab.visit(address)
  tab.set_frame_rate(4)
  tab.tap("Open the doors")
  tab
}

// The test's clock can be a second behind the page's during a long wait, so tests take short ones.
const longest_step = 5s

pub fn wait_in_steps(time: Duration) {
  var left = time
  while left > longest_step {
    wait(longest_step)
    left -= longest_step
  }

  wait(left)
}

// The browser's record of best scores, as JSON, with these entries.
pub fn records_json(entries: [Text]) -> Text { `{"by_day":{` + entries.join(",") + `}}` }

// A booking's button on the opening screen, whatever its mark.
pub fn tile(number: Int) -> Text { css(".bookings label:nth-child({number}) input") }

// What the opening screen says of the day or booking that's chosen.
pub fn details(tab: BrowserTab) -> List<Text> { tab.texts(css("[role=tabpanel] > :is(h2, p)")) }

// Where a place in the hotel is on the canvas, in pixels.
pub fn on_canvas(tab: BrowserTab, x: F64, y: F64) -> (F64, F64) {
  box = tab.bounding_box(css("canvas"))
  scale = max(box.width, box.height) / hotel.width
  if box.width > box.height { (x * scale, y * scale) } else { (y * scale, x * scale) }
}

pub fn color_at(tab: BrowserTab, x: F64, y: F64) -> TestColor {
  (left, top) = on_canvas(tab, x, y)
  tab.color_at(css("canvas"), left, top)
}

pub fn point_at(tab: BrowserTab, x: F64, y: F64) {
  (left, top) = on_canvas(tab, x, y)
  tab.point_at(css("canvas"), left, top)
}

pub fn send_to(tab: BrowserTab, x: F64, y: F64) {
  point_at(tab, x, y)
  tab.pointer_down()
  tab.pointer_up()
}

// Looks for her red jacket, within about half a meter of a place.
pub fn is_coordinator_at(tab: BrowserTab, x: F64, y: F64) -> Bool {
  (left, top) = on_canvas(tab, x, y)
  [-5.0, 0.0, 5.0].any(across => [-12.0, -7.0, -3.0].any(down => {
    color = tab.color_at(css("canvas"), left + across, top + down)
    color.r > 200 and color.g < 100 and color.b < 100
  }))
}

// The dot at her destination is nearly white, and the floor is dark, even where her badge lights
// it.
pub fn has_dot_at(tab: BrowserTab, x: F64, y: F64) -> Bool { color_at(tab, x, y).b > 150 }

pub fn badge_text(tab: BrowserTab) -> Text { tab.texts(css(".name-tag strong")).join("") }
pub fn uses_left(tab: BrowserTab) -> Text { tab.texts(css(".go-back")).join("") }

pub fn is_muted(tab: BrowserTab, button: Str) -> Bool {
  tab.attribute(css(button), "aria-pressed") == "true"
}

// The clock shows five minutes for each second of play.
pub fn clock(tab: BrowserTab) -> Text { tab.texts(css(".clock time")).join("") }

pub fn wait_until(tab: BrowserTab, time: Str) {
  expect becomes_true(150s, () => clock(tab) == time)
}

// Plays Friday's first leg as the instructions say: rides with the beekeepers to the Velvet Stage,
// and then flips to get through them.
pub fn reach_first_microphone(tab: BrowserTab) {
  send_to(tab, 12.0, 11.0)
  wait(3s)
  send_to(tab, 30.0, 19.0)
  wait(4s)
  send_to(tab, 32.0, 24.0)
  wait(2s)
  tab.press("space")
  expect becomes_true(6s, () => tab.count(css(".reached")) == 1)
}

// The rest of a winning Friday. Each row has a badge, a place to head for, and for how many
// seconds.
const winning_moves = [
  ("Magician", 33.5, 16.5, 9), ("Magician", 16.0, 8.0, 4), ("Magician", 12.0, 2.0, 3),
  ("Beekeeper", 11.0, 8.5, 7), ("Beekeeper", 29.0, 7.5, 3), ("Beekeeper", 32.0, 2.0, 4),
  ("Magician", 33.0, 10.5, 7), ("Magician", 15.0, 19.0, 4), ("Magician", 12.0, 24.0, 3),
  ("Beekeeper", 10.5, 15.5, 7), ("Beekeeper", 19.0, 7.0, 2), ("Beekeeper", 22.0, 2.0, 5),
  ("Magician", 22.0, 24.0, 1),
]

pub fn win_friday(tab: BrowserTab) {
  reach_first_microphone(tab)
  tab.set_frame_rate(4)
  for (badge, x, y, seconds) in winning_moves {
    if badge_text(tab) != badge { tab.press("space") }
    send_to(tab, x, y)
    wait(1s * seconds)
  }

  wait_for_diagram(tab)
}

pub fn start_booking(tab: BrowserTab, number: Int) {
  tab.set_frame_rate(4)
  tab.click("Season")
  tab.click(tile(number))
  tab.click("Open the doors")
}

// Plays a day that has just begun as a person might, twice a second wearing the understudy's badge
// and pressing `lead` ticks along her route, until `count` microphones are settled. It can't see
// the crowd, so it's a worse player than she is, and some streams need a longer lead.
pub fn follow_understudy(tab: BrowserTab, plan: Plan, count: Int, lead: Int = 30) {
  var twin = Day(plan), tick = 0
  while twin.outcomes.size < count { understudy.play_tick(edit twin) }
  route = twin.journal.route
  tab.set_frame_rate(4)
  loop {
    leg = tab.count(css(".reached, .missed"))
    if leg >= count { return }

    goal = twin.settled(leg)
    if badge_text(tab) != route[min(tick + 8, goal.tick)].showing.member { tab.press("space") }
    ahead = if tick + lead < goal.tick { route[tick + lead].place } else { goal.venue.microphone() }
    send_to(tab, ahead.x, ahead.y)
    wait(500ms)
    tick += 15
  }
}

// She goes to the Velvet Stage and stays. That has talks 2 and 8, which start 16 and 14 seconds
// after the ones before them.
pub fn sit_out_saturday() -> BrowserTab {
  tab = start_day(label: "Saturday")
  settle_at(tab, 32.0, 24.0)
  tab
}

// The same at the Rose Stage, for talks 2 and 7, with 14 and 13 seconds.
pub fn sit_out_sunday() -> BrowserTab {
  tab = start_day(label: "Sunday")
  tab.press("space")
  settle_at(tab, 12.0, 2.0)
  tab
}

// Once there she flips, so that the first audience won't move her.
fn settle_at(tab: BrowserTab, x: F64, y: F64) {
  tab.set_frame_rate(4)
  send_to(tab, x, y)
  wait(12s)
  tab.press("space")
}

pub fn wait_for_diagram(tab: BrowserTab) {
  tab.set_frame_rate(4)
  for _ in 0..30 {
    if tab.count(css(".is-closing .choices:not([inert])")) == 1 { return }
    wait(longest_step)
  }

  panic("the day never ended")
}
