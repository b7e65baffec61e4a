import test_tabs { BrowserTab, TestColor, css, open_tab, wait }
import ./hotel

with test_tabs

// The color that's painted at a place in the hotel.
fn color_at(tab: BrowserTab, x: F64, y: F64) -> TestColor {
  scale = tab.bounding_box(css("canvas")).width / hotel.width
  tab.color_at(css("canvas"), x * scale, y * scale)
}

test "a partition is painted where it stands" {
  tab = open_tab("/")
  wait(100ms)
  cream = TestColor { r: 232, g: 220, b: 192, a: 255 }
  expect color_at(tab, 17.0, 3.0) == cream and color_at(tab, 17.0, 7.0) != cream
}
