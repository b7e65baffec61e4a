// A browser makes no click for a tap while another finger is down.
import test_tabs { BrowserTab, css, wait }
import ./helpers { color_at, is_coordinator_at, on_canvas, start_on_phone }

with test_tabs

const desk_mute = `.clock [aria-label="Mute"]`

fn is_muted(tab: BrowserTab) -> Bool { tab.attribute(css(desk_mute), "aria-pressed") == "true" }
fn is_paused(tab: BrowserTab) -> Bool { tab.count(css("dialog")) == 1 }

fn touch(tab: BrowserTab, target: Str, finger: Int) {
  box = tab.bounding_box(target)
  tab.finger_down(target, box.width / 2.0, box.height / 2.0, finger: finger)
}

test "a second finger mutes while the first goes on steering, and then pauses" {
  set_time_limit(120s)
  tab = start_on_phone("/")
  (x, y) = on_canvas(tab, 30.0, 13.0)
  tab.finger_down(css("canvas"), x, y)
  touch(tab, "Mute", 2)
  tab.finger_up(finger: 2)
  wait(2s)
  expect is_muted(tab) and is_coordinator_at(tab, 15.1, 13.0)

  // A white dot marks her destination on the dark carpet.
  (left, top) = on_canvas(tab, 30.0, 10.0)
  tab.finger_move(css("canvas"), left, top)
  wait(250ms)
  expect color_at(tab, 30.0, 10.0).b > 150

  touch(tab, "Pause", 2)
  tab.finger_up(finger: 2)
  tab.finger_up()
  wait(3s)
  expect is_paused(tab) and tab.texts(css(".clock time")) == ["8:10 am"]

  tab.tap("Resume")
  tab.tap("Mute")
  expect not is_paused(tab) and not is_muted(tab)
}
