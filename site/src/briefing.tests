import test_tabs { css, open_tab, wait }
import ./helpers { color_at, partition_cream }

with test_tabs

test "each day shows its own numbers, and its partitions where they stand" {
  tab = open_tab("/")
  wait(100ms)
  expect tab.texts(css(".facts")) == ["320 guests, 6 microphones"]
  expect color_at(tab, 17.0, 3.0) == partition_cream and color_at(tab, 17.0, 9.0) != partition_cream

  tab.click("Saturday")
  wait(100ms)
  expect tab.texts(css(".facts")) == ["400 guests, 8 microphones"]
  expect color_at(tab, 17.0, 9.0) == partition_cream

  tab.click("Sunday")
  wait(100ms)
  expect tab.texts(css(".facts")) == ["480 guests, 10 microphones"]
  expect color_at(tab, 17.0, 3.0) != partition_cream
    and color_at(tab, 25.0, 13.0) == partition_cream
}

test "the instructions give going back and its limit, and leave the best score in view" {
  set_time_limit(120s)
  (address, width, height) = each(("/#booking=1", 1280, 800), ("/", 1366, 625), ("/", 390, 800))
  tab = open_tab(address)
  tab.resize(width, height)
  expect tab.texts(css(".instructions li")).last()
    == "Go back five seconds, but not past a reached or missed microphone."
  best = tab.bounding_box(css(".best"))
  expect best.y + best.height <= tab.bounding_box("Open the doors").y
}
