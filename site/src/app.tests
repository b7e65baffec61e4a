import test_tabs { becomes_true, css, open_tab, wait }
import ./helpers { clock, send_to, start_day, wait_in_steps }

with test_tabs

test "nothing that a person does at random makes the page panic" {
  set_time_limit(120s)
  tab = start_day()
  tab.set_frame_rate(2)
  tab.run_random_steps(40)
}

test "with only one frame a second, the game slows down and doesn't skip ahead" {
  tab = open_tab("/")
  tab.set_frame_rate(1)
  tab.click("Open the doors")
  wait_in_steps(18s)
  expect clock(tab) == "8:20 am" and tab.texts(css(".result"))[0] == "12 s"
}

test "README.md's example reaches Friday's first microphone, with about six seconds to spare" {
  set_time_limit(120s)
  delay = each(0s, 3s)
  tab = start_day()
  wait(delay)
  send_to(tab, 32.0, 24.0)
  expect becomes_true(12s, () => tab.count(css(".reached")) == 1)
  expect tab.texts(css(".reached .result"))[0].starts_with("+6.")
}
