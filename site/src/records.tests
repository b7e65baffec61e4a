import test_tabs { css, open_tab }
import ./helpers { send_to, start_day, wait_for_diagram }

with test_tabs

const storage_key = "ballroom-records"

test "a worse day leaves the record as it was" {
  set_time_limit(120s)
  tab = start_day()
  tab.store(:local, storage_key, `{"by_day":{"friday":{"reached":4,"spare_ticks":45}}}`)

  // She hides by the west wall, where no magician passes.
  tab.press("space")
  send_to(tab, 7.5, 13.0)
  wait_for_diagram(tab)
  expect tab.is_visible("A very quiet day")
  tab.click("Choose a day")
  expect tab.texts(css(".best")) == ["Your best: 4 of 6 microphones, 1.5 s to spare"]
  tab.click("Sunday")
  expect tab.texts(css(".best")) == ["Not played yet"]
}

test "a damaged record counts as none" {
  tab = open_tab("/")
  tab.store(:local, storage_key, `{"by_day":[`)
  tab.reload()
  expect tab.texts(css(".best")) == ["Not played yet"]
}
