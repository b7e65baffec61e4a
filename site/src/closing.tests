import test_tabs { BrowserTab, TestColor, css, wait }
import ./helpers { badge_text, color_at, start_day, wait_for_diagram, win_friday }

with test_tabs

const honey = TestColor { r: 255, g: 194, b: 51, a: 255 }
const violet = TestColor { r: 185, g: 140, b: 255, a: 255 }
const white = TestColor { r: 255, g: 255, b: 255, a: 255 }
const paper = TestColor { r: 246, g: 239, b: 223, a: 255 }
const green = TestColor { r: 23, g: 121, b: 74, a: 255 }

fn flow_at(tab: BrowserTab, x: F64, y: F64) -> Str {
  color = color_at(tab, x, y)
  if color.b > color.r {
    "magicians"
  } else if color.r - color.b > 50 {
    "beekeepers"
  } else {
    "none"
  }
}

test "the diagram has the day's flows, with the route that she really took on top" {
  set_time_limit(120s)
  tab = start_day()

  // She walks due north to the wall, which is 11.8 meters, and flips after the first 1.5. She flips
  // back there, and is standing at the second microphone when its turn comes, 14 seconds early.
  tab.key_down("up")
  wait(1s)
  tab.press("space")
  wait(7s)
  tab.key_up("up")
  tab.press("space")
  wait_for_diagram(tab)

  expect tab.texts(css("hgroup")) == ["Somebody had to shout 1 of 6 microphones, 14.0 s to spare"]
  expect tab.texts(css(".distances"))
    == ["From 8:00 am to 3:10 pm you rode 0 m, walked 12 m and made 2 flips."]
  expect color_at(tab, 12.0, 12.2) == honey and color_at(tab, 12.0, 9.0) == violet
  expect color_at(tab, 32.36, 24.0) == white
  expect flow_at(tab, 7.5, 9.3) == "beekeepers" and flow_at(tab, 36.5, 9.5) == "magicians"

  // The third leg has the magicians who came in from the lounge, and none of her walk.
  tab.click("3")
  expect tab.texts(css(".distances"))
    == ["From 9:20 am to 11:40 am you rode 0 m, walked 0 m and made 0 flips."]
  expect flow_at(tab, 36.5, 16.7) == "magicians" and color_at(tab, 12.0, 12.2) != honey
  tab.click("1")
  expect color_at(tab, 36.5, 16.7) == paper and color_at(tab, 12.0, 12.2) == honey

  tab.resize(1000, 700)
  expect color_at(tab, 12.0, 9.0) == violet

  // The browser encodes the picture in real time, which the test's clock can't hurry.
  tab.click("Save picture")
  while tab.downloads().is_empty() {
    _ = color_at(tab, 1.0, 1.0)
    wait(100ms)
  }

  expect tab.downloads().map(file => file.name) == ["ballroom-friday.png"]

  tab.click("Play again")
  expect tab.count(css(".missed")) == 0 and badge_text(tab) == "Beekeeper"
}

test "a won day survives one last flip, and leads on to the next" {
  set_time_limit(120s)
  tab = start_day()
  win_friday(tab)
  tab.press("space")
  expect tab.count(css(".reached")) == 6 and color_at(tab, 32.36, 24.0) == green

  total =
    tab.texts(css(".result")).sum(text => text.cut(' ').0.to_float() else panic("not a number"))
  expect tab.texts(css(".score")) == ["6 of 6 microphones, {total.to_fixed(1)} s to spare"]

  // Straight lines between the places pressed come to 176 meters. The five long ones, which she
  // rides from end to end, come to 89.
  [ridden, walked, flips] = tab.texts(css(".distances b"))
      .filter_map(text => text.cut(' ').0.to_int())
    else panic("there should be three figures")
  expect (ridden + walked - 176).abs() < 15 and ridden > 89 and flips == 5

  tab.click("On to Saturday")
  expect tab.texts(css(".facts")) == ["400 guests, 8 microphones"]
  tab.reload()
  expect tab.texts(css(".best"))
    == ["Your best: 6 of 6 microphones, {total.to_fixed(1)} s to spare"]
}
