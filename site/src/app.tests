import test_tabs { css, open_tab }
import ./helpers { clock, start_day, wait_in_steps }

with test_tabs

test "nothing that a person does at random makes the page panic" {
  set_time_limit(120s)
  tab = start_day()
  tab.set_frame_rate(2)
  tab.run_random_steps(40)
}

test "with only one frame a second, the game slows down and doesn't skip ahead" {
  tab = open_tab("/")
  tab.set_frame_rate(1)
  tab.click("Open the doors")
  wait_in_steps(18s)
  expect clock(tab) == "8:20 am" and tab.texts(css(".result"))[0] == "12 s"
}
