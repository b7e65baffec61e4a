import test_tabs { BrowserTab, becomes_true, css, wait }
import ./digits { digits_at }
import ./helpers {
  clock, color_at, honey, reach_first_microphone, send_to, start_day, start_on_phone, violet,
  wait_in_steps, wait_until, white,
}
import ./vector { Vector }

with test_tabs

fn results(tab: BrowserTab) -> List<Text> {
  tab.texts(css(".result")).filter(text => not text.is_empty())
}

fn head_count(tab: BrowserTab) -> List<Int> {
  tab.texts(css(".head-count dd")).filter_map(text => text.to_int())
}

test "the first talk counts down, and is missed at the time on the run sheet" {
  tab = start_day()
  tab.press("space")
  wait(500ms)
  expect tab.texts(css(".next")) == ["1 Plan Bee 9:20 am, Velvet Stage 16 s"]
  wait(15s)
  expect results(tab) == ["1 s"] and clock(tab) == "9:15 am"
  wait(1s)
  expect results(tab) == ["Missed", "14 s"] and clock(tab) == "9:20 am"
  expect tab.texts(css(".next small")) == ["10:30 am, Rose Stage"]
}

test "every talk that's still to come has its time and stage" {
  set_time_limit(120s)
  tab = start_day(label: "Saturday")
  tab.set_frame_rate(4)
  wait(12s)
  expect tab.texts(css(".run-sheet small")) == [
    "9:25 am, Rose Stage", "10:45 am, Velvet Stage", "11:55 am, Clover Stage",
    "1:10 pm, Opal Stage", "2:15 pm, Mirror Stage", "3:25 pm, Crystal Stage", "4:40 pm, Rose Stage",
    "5:50 pm, Velvet Stage",
  ]
  wait(6s)
  expect tab.texts(css(".run-sheet li"))[..2]
    == ["1 Nothing Up My Sleeve Missed", "2 Smoke Without Mirrors 10:45 am, Velvet Stage 15 s"]
}

test "ten rows fit a window of 1280 by 800" {
  tab = start_day(label: "Sunday")
  expect tab.texts(css(".run-sheet small")).size == 10
  expect tab.bounding_boxes(css(".panel > *")).all(box => 0.0 <= box.y <= 800.0 - box.height)
}

test "the next microphone's ring has the same seconds as the run sheet" {
  set_time_limit(180s)
  tab = start_day()
  tab.press("space")
  tab.set_frame_rate(4)
  tab.resize(1280, 800, pixel_ratio: 2.0)
  wait(5400ms)
  expect ring_at(tab, 32.0, 24.0) == "11" and results(tab) == ["11 s"]
  wait(10s)
  expect ring_at(tab, 32.0, 24.0) == "1" and results(tab) == ["1 s"]
  wait(1s)
  expect ring_at(tab, 12.0, 2.0) == "14" and results(tab) == ["Missed", "14 s"]
}

// The seconds are in white, to the right of a picture of a microphone.
fn ring_at(tab: BrowserTab, x: F64, y: F64) -> Text {
  digits_at(Vector(x + 0.2, y), 0.56, 0.035, place => {
    color = color_at(tab, place.x, place.y)
    min(color.g, color.b) > 160
  })
}

test "a ride reaches the first microphone early, and the beacon moves on to the second" {
  tab = start_day()

  // These are on the east side of each microphone's ring.
  expect color_at(tab, 33.0, 24.0) == honey and color_at(tab, 13.0, 2.0).b < 200
  reach_first_microphone(tab)
  wait(100ms)
  expect color_at(tab, 13.0, 2.0) == violet

  // The second talk starts 14 seconds after the first, so its countdown checks the time to spare.
  [spare_text, left_text] = results(tab) else panic("two rows should have results")
  spare = spare_text.cut(' ').0.to_float() else panic("not a number")
  left = left_text.cut(' ').0.to_float() else panic("not a number")
  expect spare > 3.0 and 13.6 < left - spare < 15.0
}

test "her arrow points round the partition, toward the first microphone" {
  tab = start_day()

  // This is 1.8 meters from her, on the line to (27, 18.5), which clears the partition's end.
  expect color_at(tab, 13.7, 13.6) == white
}

test "the head count follows the crowd, and always adds up to the guest list" {
  tab = start_day(label: "Saturday")
  expect head_count(tab) == [160, 240, 400]
  for _ in 0..14 {
    wait(1s)
    counts = head_count(tab)
    expect counts[0] + counts[1] == 400
  }

  // By now the first talk's 80 magicians have come in from the lounge, and nobody has gone out.
  expect head_count(tab) == [240, 160, 400]
}

test "the coach says when she's riding, and when the audience has her" {
  tab = start_day()
  expect tab.has_text(css(".coach"), "On foot")
  send_to(tab, 12.0, 11.0)
  expect becomes_true(6s, () => tab.has_text(css(".coach"), "Riding"))
  expect becomes_true(14s, () => tab.has_text(css(".coach"), "small talk"))
  tab.press("space")
  expect tab.has_text(css(".coach"), "On foot")
}

fn expect_desk_to_fit(tab: BrowserTab, width: Int) {
  expect not tab.overflows_horizontally(css("html, .clock, .clock h1, .head-count"))
  boxes = tab.bounding_boxes(css(".clock > *, .head-count dt"))
  expect boxes.size == 7
  for i, box in boxes {
    expect 0.0 <= box.x <= F64(width) - box.width and not boxes[..i].any(it => it.overlaps(box))
  }
}

test "late in a large booking, a phone's desk still fits, and a tap goes back" {
  set_time_limit(480s)
  tab = start_on_phone("/#booking=21")
  wait_in_steps(135s)
  wait_until(tab, "7:40 pm")
  tab.tap("Go back five seconds")
  expect clock(tab) == "7:15 pm" and tab.texts(css(".next :is(.order, .result)")) == ["10", "6 s"]
  expect_desk_to_fit(tab, 390)
}

test "buttons that are sized for a finger fit beside the heading, in each layout" {
  set_time_limit(120s)
  tab = start_on_phone("/#booking=30")
  for (width, height) in [(320, 568), (360, 740), (375, 667), (800, 360), (1280, 800)] {
    tab.resize(width, height)
    expect_desk_to_fit(tab, width)
    expect tab.bounding_box("Go back five seconds").width >= 44.0
  }
}

test "the coach says to flip when she's carried the wrong way, and when she's held up" {
  set_time_limit(120s)
  tab = start_day()
  tab.set_frame_rate(4)
  wait_in_steps(41s)
  expect tab.texts(css(".coach")) == ["Wrong way! Flip to get out."]
  wait_in_steps(9s)
  expect tab.texts(css(".coach")) == ["Stuck in small talk. Flip to slip through."]
}
