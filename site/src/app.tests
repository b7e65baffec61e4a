import test_tabs { TestColor, css, open_tab, wait }
import ./helpers { color_at }

with test_tabs

test "each day shows its own numbers, and its partitions where they stand" {
  tab = open_tab("/")
  wait(100ms)
  cream = TestColor { r: 232, g: 220, b: 192, a: 255 }
  expect tab.texts(css(".facts")) == ["320 guests, 6 microphones"]
  expect color_at(tab, 17.0, 3.0) == cream and color_at(tab, 17.0, 9.0) != cream

  tab.click("Saturday")
  wait(100ms)
  expect tab.texts(css(".facts")) == ["400 guests, 8 microphones"]
  expect color_at(tab, 17.0, 9.0) == cream

  tab.click("Sunday")
  wait(100ms)
  expect tab.texts(css(".facts")) == ["480 guests, 10 microphones"]
  expect color_at(tab, 17.0, 3.0) != cream and color_at(tab, 25.0, 13.0) == cream
}
