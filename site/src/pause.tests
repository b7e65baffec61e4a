import test_tabs { css, role, wait }
import ./helpers { badge_text, clock, is_coordinator_at, send_to, start_day, start_on_phone }

with test_tabs

test "a pause stops the clock, and lets go of the keys" {
  tab = start_day()
  wait(1200ms)
  tab.key_down("right")
  tab.press("escape")
  wait(5s)
  expect clock(tab) == "8:05 am"
  tab.press("escape")
  wait(1200ms)
  expect clock(tab) == "8:10 am" and is_coordinator_at(tab, 12.0, 13.0)
}

test "leaving the tab pauses the game, and Start over begins afresh" {
  tab = start_day()
  tab.press("space")
  send_to(tab, 30.0, 13.0)
  wait(2s)
  tab.hide()
  tab.show()
  expect tab.is_visible(role(:dialog, "Paused"))
  tab.click("Start over")
  wait(800ms)
  expect clock(tab) == "8:00 am" and badge_text(tab) == "Beekeeper"
  expect is_coordinator_at(tab, 12.0, 13.0)
}

test "the game stays paused while Escape is held down" {
  tab = start_day()
  tab.key_down("escape")
  tab.key_repeat("escape")
  tab.key_up("escape")
  expect tab.is_visible(role(:dialog, "Paused"))
}

test "on a phone's side, the pause dialog has room for its three keys and its buttons" {
  set_time_limit(120s)
  tab = start_on_phone("/#booking=30")
  tab.press("escape")
  for (width, height) in [(800, 390), (800, 360), (568, 320)] {
    tab.resize(width, height)
    box = tab.bounding_box(css("dialog"))
    parts = tab.bounding_boxes(css("dialog :is(button, dl)"))
    expect parts.size == 5 and 0.0 <= box.y <= F64(height) - box.height
    expect parts.all(part => box.y <= part.y <= box.y + box.height - part.height)
  }
}
