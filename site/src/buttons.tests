// A browser makes no click for a tap while another finger is down.
import test_tabs { BrowserTab, css, wait }
import ./helpers {
  badge_text, clock, desk_mute, dialog_mute, has_dot_at, is_coordinator_at, is_muted, on_canvas,
  start_on_phone, uses_left,
}

with test_tabs

fn is_paused(tab: BrowserTab) -> Bool { tab.count(css("dialog")) == 1 }

fn touch(tab: BrowserTab, target: Str, finger: Int) {
  box = tab.bounding_box(target)
  tab.finger_down(target, box.width / 2.0, box.height / 2.0, finger: finger)
}

test "a second finger mutes while the first goes on steering, and then pauses" {
  set_time_limit(120s)
  tab = start_on_phone("/")
  (x, y) = on_canvas(tab, 30.0, 13.0)
  tab.finger_down(css("canvas"), x, y)
  touch(tab, "Mute", 2)
  tab.finger_up(finger: 2)
  wait(2s)
  expect is_muted(tab, desk_mute) and is_coordinator_at(tab, 15.1, 13.0)

  (left, top) = on_canvas(tab, 30.0, 10.0)
  tab.finger_move(css("canvas"), left, top)
  wait(250ms)
  expect has_dot_at(tab, 30.0, 10.0)

  touch(tab, "Pause", 2)
  tab.finger_up(finger: 2)
  tab.finger_up()
  wait(3s)
  expect is_paused(tab) and clock(tab) == "8:10 am"

  tab.tap("Resume")
  tab.tap("Mute")
  expect not is_paused(tab) and not is_muted(tab, desk_mute)
}

// All that a button can change. Each round begins as a Magician, with two uses left.
data State { phase: Text?, is_muted: Bool, badge: Text, uses: Text }

fn state_of(tab: BrowserTab) -> State {
  State {
    phase: tab.attribute(css("main"), "class"),
    is_muted: is_muted(tab, desk_mute),
    badge: badge_text(tab),
    uses: uses_left(tab),
  }
}

fn begin_round(tab: BrowserTab, pauses: Bool) {
  if not is_paused(tab) { tab.press("escape") }
  if is_muted(tab, desk_mute) { tab.click(css(dialog_mute)) }
  tab.click("Start over")
  tab.press("backspace")
  tab.press("space")
  if pauses { tab.press("escape") }
}

// Each number puts that finger down, or lifts it if it's down already. The button's is 1.
const orders: List<List<Int>> = [
  [1, 1],
  [2, 1, 1, 2],
  [2, 1, 2, 1],
  [1, 2, 1, 2],
  [1, 2, 2, 1],
  [2, 3, 1, 1, 2, 3],
]

test "a tap on any button in play or a pause does what one click does, whatever else is touched" {
  set_time_limit(240s)
  (pauses, elsewhere) = each((false, "canvas"), (false, ".next"), (true, "dialog p"))
  buttons: List<Text> = if pauses {
    [css(dialog_mute), "Start over", "Resume"]
  } else {
    ["Mute", "Go back five seconds", "Pause", css(".lanyard")]
  }

  // The dialog's other button leaves the day, and has a test below.
  tab = start_on_phone("/")
  begin_round(tab, pauses)
  expect tab.count(css(if pauses { "dialog button:not(footer .ghost)" } else { "button" }))
    == buttons.size

  for button in buttons {
    begin_round(tab, pauses)
    before = state_of(tab)
    tab.click(button)
    clicked = state_of(tab)
    expect clicked != before
    for order in orders {
      begin_round(tab, pauses)
      for i, finger in order {
        if order[..i].has(finger) {
          tab.finger_up(finger: finger)
        } else if finger == 1 {
          touch(tab, button, 1)
        } else {
          tab.finger_down(css(elsewhere), 40.0 * F64(finger), 10.0, finger: finger)
        }
      }

      wait(500ms)
      expect state_of(tab) == clicked
    }
  }
}

test "a finger can stay on the floor while another pauses, resumes and leaves the day" {
  set_time_limit(120s)
  tab = start_on_phone("/")
  touch(tab, css("canvas"), 1)
  for (button, phase) in [
    ("Pause", "paused"), ("Resume", "playing"), ("Pause", "paused"), ("Choose a day", "briefing"),
  ] {
    touch(tab, button, 2)
    tab.finger_up(finger: 2)
    expect tab.count(css(".is-{phase}")) == 1
  }
}

test "Mute and Pause take a tap while another finger is dragging beside the floor" {
  set_time_limit(120s)
  (width, height) = each((390, 800), (800, 360))
  tab = start_on_phone("/")
  tab.resize(width, height)
  touch(tab, css(".next"), 1)
  tab.finger_move(css(".next"), 20.0, 90.0)
  for button in ["Mute", "Pause"] {
    touch(tab, button, 2)
    tab.finger_up(finger: 2)
  }

  expect is_muted(tab, desk_mute) and is_paused(tab)
}

test "a finger that was down before a pause presses nothing as it lifts, wherever it is" {
  set_time_limit(240s)
  (width, height) = each((390, 800), (568, 320))
  tab = start_on_phone("/")
  tab.resize(width, height)
  begin_round(tab, true)
  paused = state_of(tab)

  // These are where the dialog's buttons will be, and a place outside it.
  boxes = tab.bounding_boxes(css("dialog button, .lanyard"))
  for box in boxes {
    begin_round(tab, false)
    tab.finger_down(css("main"), box.x + box.width / 2.0, box.y + box.height / 2.0)
    tab.press("escape")
    before = state_of(tab)
    tab.finger_up()
    wait(500ms)
    expect before.phase == paused.phase and state_of(tab) == before
  }
}

test "a finger that slides off Mute or Pause hasn't tapped it" {
  set_time_limit(120s)
  tab = start_on_phone("/")
  touch(tab, css("canvas"), 1)
  for button in ["Mute", "Pause"] {
    touch(tab, button, 2)
    tab.finger_move(button, 20.0, 90.0, finger: 2)
    tab.finger_up(finger: 2)
    expect not is_muted(tab, desk_mute) and not is_paused(tab)
  }
}

test "scrolling the opening screen from Mute doesn't press it" {
  set_time_limit(120s)
  tab = start_on_phone("/")
  tab.resize(320, 568)
  tab.reload()
  touch(tab, "Mute", 1)
  tab.finger_move("Mute", 20.0, 1.0)
  tab.finger_up()
  expect tab.attribute("Mute", "aria-pressed") == "false"
  tab.tap("Mute")
  expect tab.attribute("Mute", "aria-pressed") == "true"
}
