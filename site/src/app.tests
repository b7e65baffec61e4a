import test_tabs { BrowserTab, TestColor, css, open_tab, wait }
import ./helpers { color_at, is_coordinator_at, partition_cream, send_to, start_day }

with test_tabs

test "each day shows its own numbers, and its partitions where they stand" {
  tab = open_tab("/")
  wait(100ms)
  expect tab.texts(css(".facts")) == ["320 guests, 6 microphones"]
  expect color_at(tab, 17.0, 3.0) == partition_cream and color_at(tab, 17.0, 9.0) != partition_cream

  tab.click("Saturday")
  wait(100ms)
  expect tab.texts(css(".facts")) == ["400 guests, 8 microphones"]
  expect color_at(tab, 17.0, 9.0) == partition_cream

  tab.click("Sunday")
  wait(100ms)
  expect tab.texts(css(".facts")) == ["480 guests, 10 microphones"]
  expect color_at(tab, 17.0, 3.0) != partition_cream
    and color_at(tab, 25.0, 13.0) == partition_cream
}

test "on an upright phone the hotel is turned, and the controls turn with it" {
  tab = start_day()
  tab.resize(390, 800)
  send_to(tab, 13.5, 14.0)
  wait(1500ms)
  canvas = tab.bounding_box(css("canvas"))
  badge = tab.bounding_box(css(".lanyard"))
  expect canvas.height > 500.0 and not canvas.overlaps(badge) and badge.y + badge.height <= 800.0
  expect not tab.overflows_horizontally(css("html"))
  expect is_coordinator_at(tab, 13.4, 13.9)

  // The right of the screen is now the south of the hotel.
  tab.key_down("right")
  wait(1s)
  expect is_coordinator_at(tab, 13.4, 15.4)
}

test "the demonstration stands still for someone who has asked for less motion" {
  is_reduced = each(true, false)
  tab = open_tab("/")
  tab.set_reduced_motion(is_reduced)
  tab.set_frame_rate(10)
  wait(200ms)
  before = across_first_stream(tab)
  wait(1s)
  expect (across_first_stream(tab) == before) == is_reduced
}

fn across_first_stream(tab: BrowserTab) -> List<TestColor> {
  List.filled_by(8, i => color_at(tab, 10.0, 9.2 + 0.25 * F64(i)))
}

test "a stream glows only while she's showing its badge" {
  tab = start_day()
  send_to(tab, 12.0, 16.0)
  wait(6s)
  glowing = across_first_stream(tab).map(color => color.r).min()
  tab.press("space")
  wait(200ms)
  plain = across_first_stream(tab).map(color => color.r).min()
  expect (glowing else 0) > 55 and (plain else 255) < 35
}

test "nothing that a person does at random makes the page panic" {
  set_time_limit(120s)
  tab = start_day()
  tab.set_frame_rate(2)
  tab.run_random_steps(40)
}
