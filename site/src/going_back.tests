import test_tabs { BrowserTab, becomes_true, css, open_tab, wait }
import ./helpers {
  badge_text, clock, has_dot_at, is_coordinator_at, on_canvas, send_to, start_day, uses_left,
  wait_for_diagram, wait_until,
}

with test_tabs

const button = "Go back five seconds"

fn countdown(tab: BrowserTab) -> List<Text> { tab.texts(css(".next :is(.order, .result)")) }

test "Backspace at 12 seconds puts her back in the stream, and the day goes the same way again" {
  set_time_limit(120s)
  tab = start_day()
  wait_until(tab, "9:00 am")
  expect is_coordinator_at(tab, 34.8, 24.8) and uses_left(tab) == "3"

  tab.press("backspace")
  expect clock(tab) == "8:35 am" and countdown(tab) == ["1", "9 s"] and uses_left(tab) == "2"
  wait(100ms)
  expect is_coordinator_at(tab, 21.5, 15.9) and tab.has_text(css(".coach"), "Riding")

  wait_until(tab, "9:00 am")
  expect is_coordinator_at(tab, 34.8, 24.8)
  expect tab.texts(css(".head-count dd")) == ["189", "131", "320"]
}

fn rows(tab: BrowserTab) -> List<Text> { tab.texts(css(".result"))[..2] }

test "going back stops at a missed microphone, however often, and later takes five seconds again" {
  set_time_limit(120s)
  tab = start_day()
  wait_until(tab, "9:25 am")
  for left in ["2", "1"] {
    tab.press("backspace")
    expect clock(tab) == "9:20 am" and rows(tab) == ["Missed", "14 s"] and uses_left(tab) == left
  }

  wait_until(tab, "9:55 am")
  wait(500ms)
  tab.press("backspace")
  expect clock(tab) == "9:30 am" and rows(tab) == ["Missed", "12 s"] and uses_left(tab) == "0"
}

test "going back from the last microphone keeps it, so the saved score is the closing screen's" {
  set_time_limit(240s)
  tab = start_day()
  tab.set_frame_rate(4)
  wait_until(tab, "9:00 am")

  // She waits four meters in front of the last microphone, which is at (22, 24).
  while tab.count(css(".missed, .reached")) < 5 {
    send_to(tab, 22.0, 20.0)
    wait(1s)
  }

  send_to(tab, 22.0, 24.0)
  expect becomes_true(14s, () => tab.count(css(".reached")) == 1)
  spare = tab.texts(css(".reached .result"))
  tab.press("backspace")
  expect tab.texts(css(".reached .result")) == spare and uses_left(tab) == "2"

  send_to(tab, 22.0, 10.0)
  wait_for_diagram(tab)
  score = "1 of 6 microphones, {spare[0][1..]} to spare"
  expect tab.texts(css(".score")) == [score] and tab.texts(css(".reached .result")) == spare
  tab.click("Choose a day")
  expect tab.texts(css(".best")) == ["Your best: {score}"]
}

test "going back after the last microphone begins the day's last two seconds again" {
  set_time_limit(240s)
  tab = start_day()
  wait(900ms)
  tab.press("space")
  tab.set_frame_rate(4)
  expect becomes_true(90s, () => tab.count(css(".missed")) == 6)
  wait(1500ms)
  tab.press("backspace")
  expect clock(tab) == "3:10 pm"
  wait(1500ms)
  expect tab.count(css(".is-playing")) == 1
  wait(1s)
  expect tab.texts(css("hgroup")) == ["A very quiet day 0 of 6 microphones"]
  expect tab.has_text(css(".distances"), "you rode 14 m, walked 0 m and made 1 flip.")
}

fn closing_figures(tab: BrowserTab) -> List<Text> {
  wait_for_diagram(tab)
  tab.texts(css(".score, .result, .distances"))
}

test "an undone flip and walk leave no trace, and Play again gives three uses" {
  set_time_limit(300s)
  tab = start_day()
  wait(1s)
  tab.press("space")
  wait(1s)
  send_to(tab, 42.0, 7.0)
  wait(1s)
  expect has_dot_at(tab, 42.0, 7.0) and not is_coordinator_at(tab, 12.0, 13.0)

  tab.click(button)
  expect clock(tab) == "8:00 am" and badge_text(tab) == "Beekeeper" and uses_left(tab) == "2"
  wait(1s)
  expect not has_dot_at(tab, 42.0, 7.0) and is_coordinator_at(tab, 12.0, 13.0)
  figures = closing_figures(tab)
  expect tab.has_text(css(".distances"), "made 0 flips")

  tab.press("backspace")
  expect closing_figures(tab) == figures

  tab.click("Play again")
  expect uses_left(tab) == "3" and closing_figures(tab) == figures
}

test "she can go back three times at once, and not again until the day starts over" {
  set_time_limit(120s)
  tab = start_day()
  wait_until(tab, "9:10 am")
  wait(500ms)
  for (time, left) in [("8:45 am", "2"), ("8:20 am", "1"), ("8:00 am", "0")] {
    expect tab.is_enabled(button)
    tab.click(button)
    expect clock(tab) == time and uses_left(tab) == left
  }

  expect tab.is_disabled(button)
  wait_until(tab, "8:20 am")
  send_to(tab, 22.0, 8.0)
  tab.press("backspace")
  expect clock(tab) == "8:20 am" and uses_left(tab) == "0"

  // A refused press doesn't take her dot away.
  wait(100ms)
  expect has_dot_at(tab, 22.0, 8.0)

  tab.click("Pause")
  tab.click("Start over")
  expect uses_left(tab) == "3" and tab.is_enabled(button)
}

test "a held Backspace is one use, a held arrow keeps working, and a pause ignores the key" {
  set_time_limit(120s)
  tab = start_day()
  wait_until(tab, "9:00 am")
  tab.key_down("left")
  tab.key_down("backspace")
  for _ in 0..10 {
    wait(200ms)
    tab.key_repeat("backspace")
  }

  tab.key_up("backspace")
  expect clock(tab) == "8:45 am" and uses_left(tab) == "2"

  // The stream alone would have had her at (28.8, 18.5) by now.
  expect is_coordinator_at(tab, 25.2, 18.3)

  tab.press("escape")
  expect tab.texts(css("dialog dl"))
    == ["Flip your badge Space Go back five seconds Backspace Pause or resume Esc"]
  tab.press("backspace")
  expect clock(tab) == "8:45 am" and uses_left(tab) == "2"
}

test "Backspace does nothing on the opening screen" {
  tab = open_tab("/")
  tab.press("backspace")
  tab.click("Open the doors")
  expect uses_left(tab) == "3"
}

test "each way of pressing the button is one use, and the keys work once it's disabled" {
  set_time_limit(120s)
  tab = start_day()
  tab.key_down("right")
  tab.tap(button)
  expect uses_left(tab) == "2"

  tab.focus(button)
  tab.key_down("enter")
  tab.key_repeat("enter")
  tab.key_up("enter")
  expect uses_left(tab) == "1"

  tab.press("space")
  expect uses_left(tab) == "1" and badge_text(tab) == "Magician"
  tab.click(button)
  wait(1s)
  tab.key_up("right")
  tab.press("space")
  wait(1s)
  expect badge_text(tab) == "Magician" and is_coordinator_at(tab, 13.7, 13.0)
}

test "a second finger goes back, and the first steers again once it moves" {
  tab = start_day()
  (x, y) = on_canvas(tab, 30.0, 13.0)
  tab.finger_down(css("canvas"), x, y)
  wait(1s)
  tab.finger_down(button, 15.0, 15.0, finger: 2)
  tab.finger_up(finger: 2)
  wait(1s)
  expect uses_left(tab) == "2" and is_coordinator_at(tab, 12.0, 13.0)
  tab.finger_move(css("canvas"), x + 40.0, y)
  wait(1s)
  expect is_coordinator_at(tab, 13.5, 13.0)
}
