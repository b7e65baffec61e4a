import test_tabs { open_tab }
import ./helpers { badge_text, start_day }

with test_tabs

test "Space still flips the badge after Mute is clicked, and the choice is remembered" {
  tab = start_day()
  expect tab.attribute("Mute", "aria-pressed") == "false"
  tab.click("Mute")
  tab.press("space")
  expect badge_text(tab) == "Magician"
  tab.reload()
  tab.click("Open the doors")
  expect tab.attribute("Mute", "aria-pressed") == "true"
}

test "the game can be muted before the doors are opened" {
  tab = open_tab("/")
  tab.click("Mute")
  tab.click("Open the doors")
  expect tab.attribute("Mute", "aria-pressed") == "true"
}
