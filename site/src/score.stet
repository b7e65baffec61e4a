import ./day { Outcome }
import ./schedule { in_seconds, ticks_per_second }

// How a day went.
pub data Score { reached: Int, spare_ticks: Int }

pub fn Score.of(outcomes: [Outcome]) -> Score {
  Score {
    reached: outcomes.count(outcome => outcome != :missed),
    spare_ticks: outcomes.sum(outcome => to_nearest_tenth(outcome.spare_ticks())),
  }
}

// The run sheet shows tenths of a second, and the total should be the sum of what it shows.
fn to_nearest_tenth(ticks: Int) -> Int {
  tenth = ticks_per_second / 10
  (ticks + tenth / 2) / tenth * tenth
}

pub fn Score.describe(self, talks: Int) -> Text {
  count = "{@reached} of {talks} microphones"
  if @reached == 0 { count } else { "{count}, {in_seconds(@spare_ticks)} to spare" }
}

// 40 ticks show as 1.3 seconds.
expect Score.of([:reached(40), :missed, :reached(40)]).describe(3)
  == "2 of 3 microphones, 2.6 s to spare"

expect Score.of([:missed]).describe(1) == "0 of 1 microphones"
