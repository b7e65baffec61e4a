import browser
import test_tabs { BrowserTab, becomes_true, css, open_tab, wait }
import ./helpers {
  badge_text, clock, desk_mute, dialog_mute, is_muted, opening_mute, reach_first_microphone,
  start_day, wait_for_diagram, wait_in_steps,
}
import ./speaker { Speaker }

with test_tabs

test "Space still flips the badge after Mute is clicked, and the choice is remembered" {
  tab = start_day()
  expect tab.attribute("Mute", "aria-pressed") == "false"
  tab.click("Mute")
  tab.press("space")
  expect badge_text(tab) == "Magician"
  tab.reload()
  tab.click("Open the doors")
  expect tab.attribute("Mute", "aria-pressed") == "true"
}

test "the game can be muted before the doors are opened" {
  tab = open_tab("/")
  tab.click("Mute")
  tab.click("Open the doors")
  expect tab.attribute("Mute", "aria-pressed") == "true"
}

test "Mute is one setting, in view before a day starts or resumes, and it does neither" {
  set_time_limit(120s)
  (width, height) = each((1280, 800), (800, 360), (320, 568))
  tab = open_tab("/")
  tab.set_frame_rate(4)
  tab.resize(width, height)
  expect tab.is_focused("Open the doors") and not is_muted(tab, opening_mute)
  expect_three_toggles(tab, opening_mute, "Open the doors", width)

  tab.click("Open the doors")
  expect is_muted(tab, desk_mute)
  tab.press("escape")
  expect tab.is_focused("Resume") and is_muted(tab, dialog_mute)
  expect_three_toggles(tab, dialog_mute, "Resume", width)

  tab.click("Resume")
  expect not is_muted(tab, desk_mute)
  tab.click("Mute")
  tab.reload()
  expect is_muted(tab, opening_mute)
}

// Uses Mute by a tap and by each key that presses a button. None may change the phase.
fn expect_three_toggles(tab: BrowserTab, mute: Str, go_on: Str, width: Int) {
  // A small screen scrolls, so Mute has to come into view no later than the button that goes on.
  (box, button) = (tab.bounding_box(css(mute)), tab.bounding_box(go_on))
  expect box.x >= 0.0 and box.x + box.width <= F64(width)
  expect box.y >= 0.0 and box.y + box.height <= button.y + button.height

  phase = tab.attribute(css("main"), "class")
  for key in [none, some("space"), some("enter")] {
    was_muted = is_muted(tab, mute)
    if key is some(name) { tab.press_in(css(mute), name) } else { tab.tap(css(mute)) }
    wait(250ms)
    expect is_muted(tab, mute) != was_muted and tab.attribute(css("main"), "class") == phase
  }
}

// Notes each sound that leaves the game.
type Listener { heard: List<Text> = [] }

Listener is Speaker {
  fn play(edit self, frequencies: [F64], _shape: OscillatorType, loudness: F64) {
    if loudness > 0.0 { @heard.push(name_of(frequencies)) }
  }
}

fn name_of(frequencies: [F64]) -> Text {
  match frequencies.map(frequency => frequency.to_int_clamped(0, 20_000)) {
    [196, 208] => "buzz"
    [1175, 1568, 2093] => "sparkle"
    [880] => "beep"
    [523, 659, 784, 1047] => "fanfare"
    [233, 185, 147] => "groan"
    else => "something else"
  }
}

test "a muted game is silent, until Mute is turned off in the pause dialog"
    with Speaker = Listener {} {
  set_time_limit(120s)
  tab = open_tab("/")
  tab.set_frame_rate(10)
  tab.click("Mute")
  wait(1s)
  expect tab.is_visible("Open the doors")
  tab.click("Open the doors")
  tab.press("space")
  wait(17s)
  expect tab.count(css(".missed")) == 1 and Speaker.heard == []

  tab.click("Pause")
  expect is_muted(tab, dialog_mute)
  tab.click(css(dialog_mute))
  wait(1s)
  expect tab.is_visible("Resume") and Speaker.heard == []
  tab.click("Resume")
  tab.press("space")
  expect Speaker.heard == ["buzz"]
}

test "a reached microphone sounds, unless the game has been muted during play"
    with Speaker = Listener {} {
  set_time_limit(120s)
  mutes = each(false, true)
  tab = start_day()
  if mutes { tab.click("Mute") }
  reach_first_microphone(tab)
  expect Speaker.heard == if mutes { ["buzz"] } else { ["buzz", "sparkle", "fanfare"] }
}

test "the countdown beeps with 3, 2 and 1 seconds left, for each talk" with Speaker = Listener {} {
  set_time_limit(120s)
  tab = start_day()
  tab.press("space")

  // Each wait is from half a second before a whole second to half a second after.
  var log = List<Text>()
  for second in 0..=31 {
    wait(if second == 0 { 400ms } else { 1s })
    log += Speaker.heard[log.size..].map(name => "{name} at {second}")
  }

  expect log == [
    "buzz at 0", "sparkle at 0", "beep at 13", "beep at 14", "beep at 15", "groan at 16",
    "beep at 27", "beep at 28", "beep at 29", "groan at 30",
  ]
}

test "going back makes no sound, though it undoes a flip and returns to a miss"
    with Speaker = Listener {} {
  set_time_limit(120s)
  tab = start_day()
  tab.set_frame_rate(4)
  wait_in_steps(16500ms)
  tab.press("space")
  wait(500ms)
  heard = copy Speaker.heard
  expect heard[heard.size - 2..] == ["groan", "sparkle"] and badge_text(tab) == "Magician"

  tab.press("backspace")
  wait(1s)
  expect tab.count(css(".missed")) == 1 and badge_text(tab) == "Beekeeper"
  expect Speaker.heard == heard

  // The seconds that are played again sound as any others do.
  wait_in_steps(10500ms)
  expect Speaker.heard == heard + ["beep"]
  tab.press("backspace")
  wait(5s)
  expect Speaker.heard == heard + ["beep", "beep"]
}

test "going back stops at a reached microphone, whose verdict stands and doesn't sound again"
    with Speaker = Listener {} {
  set_time_limit(240s)
  tab = start_day()
  tab.set_frame_rate(4)

  // A stream brings her to the fifth microphone just before 66 seconds, and this is 68.
  expect becomes_true(70s, () => clock(tab) == "1:40 pm")
  heard = copy Speaker.heard
  expect heard.last() == "fanfare"
  tab.press("backspace")
  expect clock(tab) == "1:25 pm"
  expect tab.texts(css(".result"))[4..] == ["+6.1 s", "21 s"]

  wait_for_diagram(tab)
  expect Speaker.heard == heard + ["beep", "beep", "beep", "groan"]
  expect tab.texts(css(".score")) == ["1 of 6 microphones, 6.1 s to spare"]
}
