import test_tabs { BrowserTab, becomes_true, css, open_tab, wait }
import ./helpers {
  follow_understudy, records_json, records_key, send_to, sit_out_saturday, sit_out_sunday,
  start_booking, start_day, tile, wait_for_diagram, wait_in_steps,
}
import ./season { booking }

with test_tabs

test "a worse day leaves the record as it was" {
  set_time_limit(120s)
  tab = start_day()
  tab.store(:local, records_key, `{"by_day":{"friday":{"reached":4,"spare_ticks":45}}}`)

  // She hides by the west wall, where no magician passes.
  tab.press("space")
  send_to(tab, 7.5, 13.0)
  wait_for_diagram(tab)
  expect tab.is_visible("A very quiet day")
  tab.click("Choose a day")
  expect tab.texts(css(".best")) == ["Your best: 4 of 6 microphones, 1.5 s to spare"]
  tab.click("Sunday")
  expect tab.texts(css(".best")) == ["Not played yet"]
}

fn all_records(tab: BrowserTab) -> List<Text> {
  ["Friday", "Saturday", "Sunday"].flat_map(label => {
    tab.click(label)
    tab.texts(css(".best"))
  })
}

test "a better day replaces its own record, and no other" {
  set_time_limit(180s)
  tab = sit_out_saturday()

  // Another tab saves these while this one is playing.
  friday = `"friday":{"reached":1,"spare_ticks":45}`
  saturday = `"saturday":{"reached":1,"spare_ticks":960}`
  tab.store(:local, records_key, records_json([friday, saturday]))
  wait_for_diagram(tab)
  tab.reload()
  expect all_records(tab) == [
    "Your best: 1 of 6 microphones, 1.5 s to spare",
    "Your best: 2 of 8 microphones, 30.0 s to spare",
    "Not played yet",
  ]
}

test "a score is saved when the last microphone is settled, even if the player leaves at once" {
  set_time_limit(180s)
  tab = sit_out_sunday()
  wait_in_steps(115s)
  expect tab.texts(css(".next .order")) == ["10"] and tab.stored(:local, records_key) is none
  expect becomes_true(5s, () => tab.count(css(".next")) == 0)
  expect tab.count(css(".diagram")) == 0
  tab.reload()
  expect all_records(tab)
    == ["Not played yet", "Not played yet", "Your best: 2 of 10 microphones, 27.0 s to spare"]
}

test "going back from the last microphone doesn't reopen the day, or change the saved score" {
  set_time_limit(240s)
  tab = start_day()
  tab.set_frame_rate(4)

  // She waits four meters from the last microphone, which is at (22, 24), and lets it go.
  for _ in 0..16 {
    send_to(tab, 22.0, 20.0)
    wait(5s)
  }

  expect becomes_true(10s, () => tab.count(css(".next")) == 0)
  first_finish = tab.stored(:local, records_key)
  reached = tab.count(css(".reached"))
  expect first_finish is not none

  tab.press("backspace")
  expect tab.count(css(".next")) == 0 and tab.stored(:local, records_key) == first_finish
  send_to(tab, 22.0, 24.0)
  wait_for_diagram(tab)
  score = tab.texts(css(".score"))[0]
  expect score.starts_with("{reached} of 6") and tab.stored(:local, records_key) == first_finish
  tab.reload()
  expect tab.texts(css(".best")) == ["Your best: {score}"]
}

test "each booking keeps its own best score, and Friday's stays" {
  set_time_limit(900s)
  tab = open_tab("/")
  tab.store(:local, records_key, `{"by_day":{"friday":{"reached":6,"spare_ticks":1230}}}`)
  start_booking(tab, 1)
  follow_understudy(tab, booking(1).plan(), 6)
  wait_for_diagram(tab)
  expect tab.is_visible("A standing ovation")
  ovation = tab.texts(css(".score"))[0]

  tab.click("Play again")
  follow_understudy(tab, booking(1).plan(), 5)
  wait_for_diagram(tab)
  expect tab.count(css(".missed")) == 1
  expect tab.texts(css(".par")) == ["For an ovation, reach them all with 25 s to spare in total."]
  tab.click("Back to the season")
  start_booking(tab, 2)
  wait_for_diagram(tab)
  expect tab.count(css(".missed")) > 0

  tab.reload()
  expect all_records(tab)
    == ["Your best: 6 of 6 microphones, 41.0 s to spare", "Not played yet", "Not played yet"]
  tab.click("Season")
  expect tab.is_checked("Booking 2, played") and tab.name_of(tile(1)) == "Booking 1, ovation"
  expect tab.texts(css(".total")) == ["1 of 30 won, 1 ovation"]
    and tab.count(css(".bookings .is-unplayed")) == 28
  tab.click(tile(1))
  expect tab.texts(css(".best")) == ["Your best: {ovation}"]
}

test "a damaged record counts as none" {
  tab = open_tab("/")
  tab.store(:local, records_key, `{"by_day":[`)
  tab.reload()
  expect tab.texts(css(".best")) == ["Not played yet"]
}
