import test_tabs
import ./helpers { start_day }

with test_tabs

test "nothing that a person does at random makes the page panic" {
  set_time_limit(120s)
  tab = start_day()
  tab.set_frame_rate(2)
  tab.run_random_steps(40)
}
