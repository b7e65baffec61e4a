import test_tabs { BrowserTab, css, open_blank_tab, open_tab, wait }
import ./helpers { color_at, details, partition_cream, records_json, records_key, tile }

with test_tabs

fn open_season(scores: List<Text> = []) -> BrowserTab {
  tab = open_tab("/")
  tab.set_frame_rate(4)
  tab.store(:local, records_key, records_json(scores))
  tab.click("Season")
  tab
}

test "on a first visit the season begins on booking 1, and all thirty are unplayed" {
  tab = open_season()
  expect tab.is_checked("Booking 1, unplayed") and tab.count(css(":checked")) == 1
  expect details(tab) == [
    "The First Mix-Up",
    "320 guests, 6 microphones",
    "Booking 1. Par is 25 s to spare.",
    "Not played yet",
  ]
  expect tab.texts(css(".bookings .is-unplayed")) == List.filled_by(30, i => "{i + 1}")
  expect tab.texts(css(".total")) == ["0 of 30 won, 0 ovations"]
}

test "the season shows each booking's mark, and begins on the first that isn't won" {
  set_time_limit(120s)
  tab = open_season(scores: [
    `"booking-1":{"reached":6,"spare_ticks":900}`,
    `"booking-2":{"reached":6,"spare_ticks":90}`,
    `"booking-3":{"reached":5,"spare_ticks":900}`,
  ])
  expect [1, 2, 3, 4].map(number => tab.name_of(tile(number)))
    == ["Booking 1, ovation", "Booking 2, won", "Booking 3, played", "Booking 4, unplayed"]
  expect tab.is_checked(tile(3)) and tab.texts(css(".total")) == ["2 of 30 won, 1 ovation"]
  expect tab.texts(css(".best")) == ["Your best: 5 of 6 microphones, 30.0 s to spare"]

  // No two marks have the same shape.
  shapes =
    [1, 2, 3, 4].map(n => tab.attribute(css(".bookings :nth-child({n}) svg > :first-child"), "d"))
  expect Set.of(shapes).size == 4

  // Choosing another moves nothing, and "Season" doesn't undo it.
  box = tab.bounding_box(css(".bookings"))
  tab.click(tile(21))
  tab.click("Season")
  expect tab.is_checked(tile(21)) and tab.bounding_box(css(".bookings")) == box
  expect details(tab) == [
    "Standing Room Only",
    "480 guests, 10 microphones",
    "Booking 21. Par is 39 s to spare.",
    "Not played yet",
  ]
}

test "the keys choose a booking, and the demonstration plays among its partitions" {
  set_time_limit(120s)
  tab = open_tab("/")
  tab.set_frame_rate(4)
  tab.press_in("Friday", "end")
  wait(500ms)
  expect color_at(tab, 17.0, 13.0) == partition_cream
    and color_at(tab, 22.0, 16.0) != partition_cream

  tab.press_in(tile(1), "right")
  wait(500ms)
  expect tab.is_checked(tile(2)) and tab.is_focused(tile(2))
  expect color_at(tab, 17.0, 13.0) != partition_cream
    and color_at(tab, 22.0, 16.0) == partition_cream

  tab.press("tab")
  tab.press("enter")
  expect tab.texts(css(".clock h1")) == ["Booking 2 8:00 am"]
}

test "on a phone all thirty are in view, and a finger can choose each" {
  set_time_limit(240s)
  tab = open_blank_tab()
  tab.add_touch_screen()
  tab.resize(390, 800)
  tab.visit("/")
  tab.set_frame_rate(4)
  tab.tap("Season")
  for box in tab.bounding_boxes(css(".bookings input")) {
    expect box.width >= 44.0 and box.height >= 44.0 and 0.0 <= box.y <= 800.0 - box.height
  }

  // A tap that came at once, where "Season" was, would be taken for half of a double tap.
  wait(1s)
  for number in reverse 1..=30 {
    tab.tap(tile(number))
    expect tab.is_checked(tile(number)) and details(tab)[2].starts_with("Booking {number}. ")
    expect not tab.overflows_horizontally(css("html"))
  }
}

test "the four tabs, the bookings and the clock's heading fit in each layout" {
  set_time_limit(120s)
  tab = open_season()
  tab.click(tile(30))
  sizes = [(1280, 800), (800, 360), (320, 568)]
  for (width, height) in sizes {
    tab.resize(width, height)
    expect not tab.overflows_horizontally(css("html, .day-picker, [role=tablist], .season"))
  }

  // On a phone's side, the last row is still above the button.
  tab.resize(800, 360)
  last = tab.bounding_box(tile(30))
  expect last.y + last.height <= tab.bounding_box("Open the doors").y <= 360.0

  tab.click("Open the doors")
  for (width, height) in sizes {
    tab.resize(width, height)
    expect not tab.overflows_horizontally(css("html, .clock, .clock h1"))
  }
}

test "in the key to the marks, each word is well clear of the next mark" {
  set_time_limit(120s)
  tab = open_season()
  for (width, height) in [(800, 390), (1280, 800), (390, 800), (320, 568)] {
    tab.resize(width, height)
    entries = tab.bounding_boxes(css(".marks li"))
    expect entries.size == 4 and not tab.overflows_horizontally(css(".marks, .marks li"))
    for i in 1..4 {
      (last, next) = (entries[i - 1], entries[i])
      expect next.y > last.y or next.x - (last.x + last.width) > 7.5
    }
  }
}

test "each of the largest bookings has its ten rows in a window of 1280 by 800" {
  set_time_limit(240s)
  tab = open_season()
  for number in 21..=30 {
    tab.click(tile(number))
    tab.click("Open the doors")
    expect tab.texts(css(".run-sheet small")).size == 10
    expect tab.bounding_boxes(css(".panel > *")).all(box => 0.0 <= box.y <= 800.0 - box.height)
    tab.click("Pause")
    tab.click(css("dialog footer .ghost"))
  }
}
