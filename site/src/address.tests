import test_tabs { BrowserTab, becomes_true, css, open_tab, wait }
import ./helpers { details, follow_understudy, records_key, start_booking, tile, wait_in_steps }
import ./season { booking }

test "each booking has an address that leads back to it, and no other address does" {
  for number in booking_numbers {
    expect occasion_at("/?from=ann{ending_of(:booking(number))}") == :booking(number)
  }

  for ending in [
    "", "#", "#booking", "#booking=", "#booking=-1", "#booking=1.5", "#booking=1x", "?booking=1",
    "#a#booking=1", "#booking=99999999999999999999",
  ] {
    expect occasion_at("/{ending}") == :day(:friday)
  }
}

fn is_opening_screen(tab: BrowserTab, name: Str) -> Bool {
  tab.is_visible("Open the doors") and details(tab)[0] == name
}

test "a booking's address opens on it and starts nothing, and follows what's chosen"
    with test_tabs {
  set_time_limit(120s)
  tab = open_tab("/?from=ann#booking=17")
  tab.set_frame_rate(4)
  wait(2s)
  expect is_opening_screen(tab, "The Manager's Away") and tab.is_checked(tile(17))
  expect tab.texts(css(".facts")) == ["400 guests, 8 microphones"]

  tab.click("Saturday")
  wait(1s)
  expect tab.address() == "/?from=ann" and is_opening_screen(tab, "Longer partitions")
  start_booking(tab, 5)
  wait(1s)
  expect tab.address() == "/?from=ann#booking=5" and tab.is_visible("Pause")
}

test "an address that names no booking shows Friday, on loading and in play" with test_tabs {
  set_time_limit(180s)
  address = each("/#booking=0", "/#booking=31", "/#booking=bees")
  tab = open_tab(address)
  expect is_opening_screen(tab, "A small mix-up")
  start_booking(tab, 2)
  tab.visit(address)
  wait(500ms)
  expect is_opening_screen(tab, "A small mix-up")
}

test "going to the address of the booking in play shows its opening screen" with test_tabs {
  set_time_limit(120s)
  tab = open_tab("/")
  start_booking(tab, 2)
  if each(false, true) { tab.click("Pause") }
  tab.visit("/#booking=2")
  wait(500ms)
  expect is_opening_screen(tab, "A Clerical Error") and tab.count(css("dialog")) == 0
}

test "neither a booking that's left by its address nor a demonstration is scored" with test_tabs {
  set_time_limit(600s)
  tab = open_tab("/")
  start_booking(tab, 3)
  follow_understudy(tab, booking(3).plan(), 1)
  expect tab.count(css(".reached")) == 1
  tab.visit("/#booking=4")
  expect becomes_true(1s, () => is_opening_screen(tab, "The Wrong Crowd"))

  // Its last talk starts within 100 seconds.
  tab.set_frame_rate(4)
  wait_in_steps(105s)
  expect is_opening_screen(tab, "The Wrong Crowd")
    and tab.count(css(".bookings .is-unplayed")) == 30
  expect tab.stored(:local, records_key) is none
}
