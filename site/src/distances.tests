// How far the closing screen says that she rode and walked.
import test_tabs { BrowserTab, css, open_tab, wait }
import ./helpers { start_day, wait_for_diagram, wait_in_steps }

with test_tabs

fn figures(tab: BrowserTab) -> List<Text> { tab.texts(css(".distances b")) }

test "on a day when nothing is touched, she rides all the way" {
  set_time_limit(480s)
  (address, day, ridden, legs) = each(
    ("/", some("Sunday"), "115 m", 10),
    ("/", some("Friday"), "86 m", 6),
    ("/#booking=21", none, "78 m", 10),
  )
  tab = open_tab(address)
  tab.set_frame_rate(4)
  if day is some(label) { tab.click(label) }
  tab.click("Open the doors")
  wait_in_steps(20s)
  wait_for_diagram(tab)
  expect figures(tab) == [ridden, "0 m", "0 flips"]
  for leg in 1..=legs {
    tab.click("{leg}")
    expect figures(tab)[1] == "0 m"
  }
}

test "two opposite keys steer her nowhere, so she rides all the way" {
  set_time_limit(240s)
  tab = start_day()
  for key in ["left", "right"] { tab.key_down(key) }
  wait_for_diagram(tab)
  expect tab.texts(css(".score")) == ["1 of 6 microphones, 6.1 s to spare"]
  expect figures(tab) == ["86 m", "0 m", "0 flips"]
}

test "with no colleague near, twenty short taps of a key are all walked" {
  set_time_limit(240s)
  tab = start_day()
  tab.press("space")
  for _ in 0..20 {
    tab.key_down("up")
    wait(100ms)
    tab.key_up("up")
    wait(100ms)
  }

  wait_for_diagram(tab)
  tab.click("1")
  expect figures(tab)[..2] == ["0 m", "3 m"]
}
