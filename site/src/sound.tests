import test_tabs { BrowserTab, css, open_tab, wait }
import ./helpers { badge_text, start_day }

with test_tabs

test "Space still flips the badge after Mute is clicked, and the choice is remembered" {
  tab = start_day()
  expect tab.attribute("Mute", "aria-pressed") == "false"
  tab.click("Mute")
  tab.press("space")
  expect badge_text(tab) == "Magician"
  tab.reload()
  tab.click("Open the doors")
  expect tab.attribute("Mute", "aria-pressed") == "true"
}

test "the game can be muted before the doors are opened" {
  tab = open_tab("/")
  tab.click("Mute")
  tab.click("Open the doors")
  expect tab.attribute("Mute", "aria-pressed") == "true"
}

const opening_mute = `.is-briefing [aria-label="Mute"]`
const desk_mute = `.clock [aria-label="Mute"]`
const dialog_mute = `dialog [aria-label="Mute"]`

fn is_on(tab: BrowserTab, mute: Str) -> Bool { tab.attribute(css(mute), "aria-pressed") == "true" }

test "Mute is one setting, in view before a day starts or resumes, and it does neither" {
  set_time_limit(120s)
  (width, height) = each((1280, 800), (800, 360), (320, 568))
  tab = open_tab("/")
  tab.set_frame_rate(4)
  tab.resize(width, height)
  expect tab.is_focused("Open the doors") and not is_on(tab, opening_mute)
  expect_three_toggles(tab, opening_mute, "Open the doors", width)

  tab.click("Open the doors")
  expect is_on(tab, desk_mute)
  tab.press("escape")
  expect tab.is_focused("Resume") and is_on(tab, dialog_mute)
  expect_three_toggles(tab, dialog_mute, "Resume", width)

  tab.click("Resume")
  expect not is_on(tab, desk_mute)
  tab.click("Mute")
  tab.reload()
  expect is_on(tab, opening_mute)
}

// Uses Mute by a tap and by each key that presses a button. None may change the phase.
fn expect_three_toggles(tab: BrowserTab, mute: Str, go_on: Str, width: Int) {
  // A small screen scrolls, so Mute has to come into view no later than the button that goes on.
  (box, button) = (tab.bounding_box(css(mute)), tab.bounding_box(go_on))
  expect box.x >= 0.0 and box.x + box.width <= F64(width)
  expect box.y >= 0.0 and box.y + box.height <= button.y + button.height

  phase = tab.attribute(css("main"), "class")
  for key in [none, some("space"), some("enter")] {
    was_on = is_on(tab, mute)
    if key is some(name) { tab.press_in(css(mute), name) } else { tab.tap(css(mute)) }
    wait(250ms)
    expect is_on(tab, mute) != was_on and tab.attribute(css("main"), "class") == phase
  }
}
