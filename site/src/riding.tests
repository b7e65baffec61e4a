import math { tau }
import test_tabs { BrowserTab, css, open_tab, wait }
import ./day { Day, Plan }
import ./helpers { session_of, start_day, wait_for_diagram, wait_in_steps }
import ./journal { totals }
import ./schedule { Convention }
import ./weekend { Weekday }

// A while in which she holds one of eight directions, or none.
data Spell { flips: Bool, direction: Int?, ticks: Int } where 1 <= ticks <= 45

fn Spell.heading(self) -> Vector {
  @direction.map(eighths => Vector.at_angle(tau * F64(eighths % 8) / 8.0)) else Vector {}
}

// She's among a crowd that's about to leave, in its way, or beside the partition that it passes.
table Start | place: Vector {
  among     | Vector(12.0, 4.0)
  ahead     | Vector(14.5, 6.5)
  beside    | Vector(17.4, 6.4)
}

// One track crosses the ballroom, and she starts as a Beekeeper.
fn crossing_of(convention: Convention, start: Start) -> Day {
  program = [session_of(convention, 0, :mingle, :rose), session_of(convention, 15, :talk, :velvet)]
  Day(Plan { program, partitions: Weekday.friday.listing.plan().partitions, start: start.place })
}

fn first_six(spells: [Spell]) -> [Spell] { spells[..min(spells.size, 6)] }

test "if nothing steers her, she walks nowhere, however she flips" (
  start: Start,
  spells: List<Spell>,
) {
  set_time_limit(120s)
  var day = crossing_of(:beekeepers, start)
  for spell in first_six(spells) {
    if spell.flips { day.flip_badge() }
    for _ in 0..spell.ticks { day.advance(Vector {}) }
  }

  expect totals(day.journal.route).walked == 0.0
}

test "among strangers she rides nowhere, however she stops and starts" (
  start: Start,
  spells: List<Spell>,
) {
  set_time_limit(120s)
  var day = crossing_of(:magicians, start)
  for spell in first_six(spells) {
    for _ in 0..spell.ticks { day.advance(spell.heading()) }
  }

  expect totals(day.journal.route).ridden == 0.0
}

test "every stride is ridden or walked, and with nothing steering only her last steps are walked" (
  start: Start,
  spells: List<Spell>,
) {
  set_time_limit(120s)

  // She walks at most 57 millimeters in a tick, and loses a fifth of that pace at each as she
  // stops.
  var day = crossing_of(:beekeepers, start), own_stride = 0.0
  for spell in first_six(spells) {
    if spell.flips { day.flip_badge() }
    for _ in 0..spell.ticks {
      from = day.crowd.coordinator()
      day.advance(spell.heading())
      stride = from.distance_to(day.crowd.coordinator())
      split = totals(day.journal.route[day.crowd.tick - 1..])
      expect split.ridden >= 0.0 and split.walked >= 0.0
      expect (split.ridden + split.walked - stride).abs() < 1e-9

      own_stride = if spell.direction is none { 0.8 * own_stride } else { 0.057 }
      if spell.direction is none {
        // A step is rounded to whole millimeters.
        expect split.walked <= own_stride + 0.002
      } else {
        expect split.ridden
          == if day.crowd.current(day.showing).is_sweeping() { stride } else { 0.0 }
      }
    }
  }
}

// Small talk has slowed her to 0.51 meters a second, from which ten ticks take her 61 millimeters.
test "as she comes to a stop in a crowd, her last steps are walked and its nudging is ridden" {
  var day = crossing_of(:beekeepers, :among)
  for _ in 0..30 { day.advance(Vector(0.0, 1.0)) }
  for _ in 0..10 { day.advance(Vector {}) }
  split = totals(day.journal.route[30..])
  expect 0.05 < split.walked < 0.065 and split.ridden > 0.005
}

// How far the closing screen says that she rode and walked.
fn figures(tab: BrowserTab) -> List<Text> { tab.texts(css(".distances b")) }

test "on a day when nothing is touched, she rides all the way" with test_tabs {
  set_time_limit(480s)
  (address, day, ridden, legs) = each(
    ("/", some("Sunday"), "115 m", 10),
    ("/", some("Friday"), "86 m", 6),
    ("/#booking=21", none, "78 m", 10),
  )
  tab = open_tab(address)
  tab.set_frame_rate(4)
  if day is some(label) { tab.click(label) }
  tab.click("Open the doors")
  wait_in_steps(20s)
  wait_for_diagram(tab)
  expect figures(tab) == [ridden, "0 m", "0 flips"]
  for leg in 1..=legs {
    tab.click("{leg}")
    expect figures(tab)[1] == "0 m"
  }
}

test "two opposite keys steer her nowhere, so she rides all the way" with test_tabs {
  set_time_limit(240s)
  tab = start_day()
  for key in ["left", "right"] { tab.key_down(key) }
  wait_for_diagram(tab)
  expect tab.texts(css(".score")) == ["1 of 6 microphones, 6.1 s to spare"]
  expect figures(tab) == ["86 m", "0 m", "0 flips"]
}

test "with no colleague near, twenty short taps of a key are all walked" with test_tabs {
  set_time_limit(240s)
  tab = start_day()
  tab.press("space")
  for _ in 0..20 {
    tab.key_down("up")
    wait(100ms)
    tab.key_up("up")
    wait(100ms)
  }

  wait_for_diagram(tab)
  tab.click("1")
  expect figures(tab)[..2] == ["0 m", "3 m"]
}
