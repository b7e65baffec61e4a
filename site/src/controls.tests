// On Friday she starts at (12, 13), and no stream reaches her in the first two and a half seconds.
import test_tabs { becomes_true, css, open_tab, wait }
import ./helpers {
  badge_text, has_dot_at, is_coordinator_at, on_canvas, point_at, send_to, start_day, uses_left,
}

with test_tabs

test "she walks while a key is held, and stops when it's let go" {
  key = each("right", "d")
  tab = start_day()
  expect is_coordinator_at(tab, 12.0, 13.0)
  tab.key_down(key)
  wait(1s)
  tab.key_up(key)
  wait(1s)
  expect is_coordinator_at(tab, 13.7, 13.0) and not is_coordinator_at(tab, 12.0, 13.0)
}

test "each of the other keys walks her its own way" {
  set_time_limit(120s)
  (keys, x, y) =
    each((["left", "down"], 10.8, 14.2), (["a", "w"], 10.8, 11.8), (["d", "s"], 13.2, 14.2))
  tab = start_day()
  for key in keys { tab.key_down(key) }
  wait(1s)
  for key in keys { tab.key_up(key) }
  wait(500ms)
  expect is_coordinator_at(tab, x, y)
}

test "she walks to where the player pressed, and ignores a pointer that only passes over" {
  tab = start_day()
  send_to(tab, 13.5, 14.0)
  point_at(tab, 3.0, 3.0)
  wait(2s)
  expect is_coordinator_at(tab, 13.5, 14.0)
}

test "a walking key takes over from a press, which she doesn't go back to" {
  tab = start_day()
  send_to(tab, 30.0, 13.0)
  wait(1s)
  expect has_dot_at(tab, 30.0, 13.0)
  tab.key_down("down")
  wait(1s)
  tab.key_up("down")
  wait(1s)
  expect not has_dot_at(tab, 30.0, 13.0) and is_coordinator_at(tab, 13.7, 14.7)
}

test "an arrow with Ctrl, Alt or Meta doesn't walk her" {
  set_time_limit(120s)
  tab = start_day()
  tab.key_down(each("ctrl", "alt", "meta"))
  tab.key_down("down")
  wait(1s)
  expect is_coordinator_at(tab, 12.0, 13.0)
}

test "the opening screen's floor takes no press and no right-click" {
  tab = open_tab("/")
  tab.set_frame_rate(10)
  send_to(tab, 40.0, 13.0)
  wait(200ms)
  expect not has_dot_at(tab, 40.0, 13.0)
  tab.right_click(css("canvas"))
  tab.click("Open the doors")
  wait(1s)
  expect badge_text(tab) == "Beekeeper" and is_coordinator_at(tab, 12.0, 13.0)
}

test "a right-click does nothing to the badge or the back arrow" {
  tab = start_day()
  wait(1s)
  tab.right_click(css(".lanyard"))
  tab.right_click("Go back five seconds")
  expect badge_text(tab) == "Beekeeper" and uses_left(tab) == "3"
}

test "a press behind Saturday's partition takes her round its end, also on an upright phone" {
  set_time_limit(120s)
  (width, height) = each((1280, 800), (390, 800))
  tab = start_day(label: "Saturday")
  tab.resize(width, height)
  send_to(tab, 22.0, 15.0)
  var has_passed_end = false
  expect becomes_true(11s, () => {
    has_passed_end = has_passed_end or is_coordinator_at(tab, 27.0, 11.0)
    is_coordinator_at(tab, 22.0, 15.0)
  })

  expect has_passed_end and badge_text(tab) == "Beekeeper"
}

test "a press on a wall or a sign puts the dot beside it, and it goes once she has stopped there" {
  set_time_limit(120s)
  ((x, y), (dot_x, dot_y), seconds) =
    each(((27.1, 20.0), (27.33, 20.0), 7), ((32.0, 25.5), (32.0, 24.82), 9))
  tab = start_day(label: "Saturday")
  tab.resize(1280, 800, pixel_ratio: 2.0)
  send_to(tab, x, y)
  wait(100ms)

  // She'll stand on the dot itself, so this goes by the ring round it.
  expect has_dot_at(tab, dot_x, dot_y) and has_dot_at(tab, dot_x + 0.35, dot_y)
  wait(1s * seconds - 100ms)
  expect is_coordinator_at(tab, dot_x, dot_y) and not has_dot_at(tab, dot_x + 0.35, dot_y)
}

test "a drag finds its way as a press does, also on an upright phone" {
  set_time_limit(120s)
  (width, height) = each((1280, 800), (390, 800))
  tab = start_day(label: "Saturday")
  tab.resize(width, height, pixel_ratio: 2.0)
  start = on_canvas(tab, 33.0, 15.0)
  tab.finger_down(css("canvas"), start.0, start.1)

  // It goes off the canvas, onto the partition, and then behind it.
  for (x, y, dot_x, dot_y) in [
    (29.0, 26.4, 29.0, 24.82), (26.9, 20.0, 26.67, 20.0), (26.0, 13.0, 26.0, 13.0),
  ] {
    (left, top) = on_canvas(tab, x, y)
    tab.finger_move(css("canvas"), left, top)
    wait(100ms)
    expect has_dot_at(tab, dot_x, dot_y)
  }

  wait(7s)
  expect is_coordinator_at(tab, 26.0, 13.0)
}

test "the keys don't look for a way round, so she stops against a partition" {
  tab = start_day(label: "Saturday")
  tab.key_down("left")
  wait(8s)
  expect is_coordinator_at(tab, 27.4, 15.0)
}

test "an interrupted touch stops her" {
  tab = start_day()
  (x, y) = on_canvas(tab, 30.0, 13.0)
  tab.finger_down(css("canvas"), x, y)
  wait(1s)
  tab.cancel_touch()
  wait(1s)
  expect is_coordinator_at(tab, 13.7, 13.0)
}

test "a second finger flips the badge while the first goes on steering" {
  tab = start_day()
  (x, y) = on_canvas(tab, 30.0, 13.0)
  tab.finger_down(css("canvas"), x, y)
  tab.finger_down(css(".lanyard"), 100.0, 40.0, finger: 2)
  tab.finger_up(finger: 2)
  wait(2s)
  expect badge_text(tab) == "Magician" and is_coordinator_at(tab, 15.1, 13.0)
}

test "a finger goes on steering after another has brushed the floor" {
  tab = start_day()
  (x, y) = on_canvas(tab, 30.0, 13.0)
  tab.finger_down(css("canvas"), x, y)
  tab.finger_down(css("canvas"), 100.0, 500.0, finger: 2)
  tab.finger_up(finger: 2)
  tab.finger_move(css("canvas"), x + 40.0, y)
  wait(2s)
  expect is_coordinator_at(tab, 15.1, 13.0)
}

test "any finger on the floor can drag her destination, whichever other has been lifted" {
  set_time_limit(120s)
  tab = start_day()
  (x, y) = on_canvas(tab, 30.0, 13.0)
  for dragged in 1..=3 {
    for lifted in 1..=3 {
      if lifted == dragged { continue }
      for finger in 1..=3 {
        tab.finger_down(css("canvas"), 60.0 * F64(finger), 500.0, finger: finger)
      }

      tab.finger_up(finger: lifted)
      tab.finger_move(css("canvas"), x, y, finger: dragged)
      wait(100ms)
      expect has_dot_at(tab, 30.0, 13.0)
      tab.cancel_touch()
    }
  }
}

test "each way of flipping the badge flips it just once" {
  tab = start_day()
  expect badge_text(tab) == "Beekeeper"
  tab.key_down("space")
  tab.key_repeat("space")
  tab.key_up("space")
  expect badge_text(tab) == "Magician"
  tab.click(css(".lanyard"))
  expect badge_text(tab) == "Beekeeper"
  tab.tap(css(".lanyard"))
  expect badge_text(tab) == "Magician"
  tab.press_in(css(".lanyard"), "enter")
  expect badge_text(tab) == "Beekeeper"
  tab.right_click(css("canvas"))
  expect badge_text(tab) == "Magician"
}

test "a key's repeats never pause, resume or flip" {
  set_time_limit(120s)
  tab = start_day()
  for key in ["enter", "escape", "space", "right"] {
    for dialogs in [0, 1] {
      if tab.count(css("dialog")) != dialogs { tab.press("escape") }
      tab.key_down(key)
      pressed = (tab.count(css("dialog")), badge_text(tab))
      tab.key_repeat(key)
      expect (tab.count(css("dialog")), badge_text(tab)) == pressed
      tab.key_up(key)
    }
  }
}

test "Space flips the badge while Shift is held" {
  tab = start_day()
  tab.key_down("shift")
  tab.press("space")
  expect badge_text(tab) == "Magician"
}

test "Shift makes no difference to walking, pausing, resuming or flipping" {
  tab = start_day()
  tab.key_down("shift")
  for key in ["d", "down"] { tab.key_down(key) }
  wait(1s)
  for dialogs in [1, 0] {
    tab.press("escape")
    expect tab.count(css("dialog")) == dialogs
  }

  tab.press("space")
  wait(500ms)
  expect is_coordinator_at(tab, 13.2, 14.2) and badge_text(tab) == "Magician"
}

test "on an upright phone the hotel is turned, and the controls turn with it" {
  tab = start_day()
  tab.resize(390, 800)
  send_to(tab, 13.5, 14.0)
  wait(1500ms)
  canvas = tab.bounding_box(css("canvas"))
  badge = tab.bounding_box(css(".lanyard"))
  expect canvas.height > 500.0 and not canvas.overlaps(badge) and badge.y + badge.height <= 800.0
  expect not tab.overflows_horizontally(css("html"))
  expect is_coordinator_at(tab, 13.4, 13.9)

  // The right of the screen is now the south of the hotel.
  tab.key_down("right")
  wait(1s)
  expect is_coordinator_at(tab, 13.4, 15.4)
}
