import json { Json }
import ./day { Outcome }
import ./schedule { in_seconds, ticks_per_second }

// How a day went.
pub data Score { reached: Int, spare_ticks: Int }
pub Score is Json

pub fn Score.of(outcomes: [Outcome]) -> Score {
  claim result.reached == outcomes.count(outcome => outcome is :reached(_))
  claim result.spare_ticks == outcomes.sum(outcome => match outcome {
    :reached(spare) => to_nearest_tenth(spare)
    :missed => 0
  })

  Score {
    reached: outcomes.count(outcome => outcome != :missed),
    spare_ticks: outcomes.sum(outcome => to_nearest_tenth(outcome.spare_ticks())),
  }
}

// The run sheet shows tenths of a second, and the total should be the sum of what it shows.
fn to_nearest_tenth(ticks: Int) -> Int {
  claim if ticks >= 0 {
    result * 10 % ticks_per_second == 0 and ticks - 1 <= result <= ticks + 1
  }

  tenth = ticks_per_second / 10
  (ticks + tenth / 2) / tenth * tenth
}

pub fn better(a: Score, b: Score) -> Score {
  claim result == a or result == b

  // No amount of spare time makes up for a missed microphone.
  claim result.reached == max(a.reached, b.reached)
  claim if a.reached == b.reached { result.spare_ticks == max(a.spare_ticks, b.spare_ticks) }

  if (b.reached, b.spare_ticks) > (a.reached, a.spare_ticks) { b } else { a }
}

pub table Review | headline: Str           | is_win: Bool {
  silence        | "A very quiet day"      | false
  shouting       | "Somebody had to shout" | false
  heard          | "Every talk was heard"  | true
  ovation        | "A standing ovation"    | true
}

pub fn Score.review(self, talks: Int, par_seconds: Int) -> Review {
  claim result.is_win == (@reached != 0 and @reached >= talks)
  claim (result == :ovation) == (result.is_win and @spare_ticks >= par_seconds * ticks_per_second)

  if @reached == 0 { return :silence }
  if @reached < talks { return :shouting }
  if @spare_ticks >= par_seconds * ticks_per_second { :ovation } else { :heard }
}

pub fn Score.describe(self, talks: Int) -> Text {
  count = "{@reached} of {talks} microphones"
  if @reached == 0 { count } else { "{count}, {in_seconds(@spare_ticks)} to spare" }
}

// 40 ticks show as 1.3 seconds.
expect Score.of([:reached(40), :missed, :reached(40)]).describe(3)
  == "2 of 3 microphones, 2.6 s to spare"

expect Score.of([:missed]).describe(1) == "0 of 1 microphones"
expect Score { reached: 2, spare_ticks: 300 }.review(2, 10) == :ovation
expect Score { reached: 2, spare_ticks: 297 }.review(2, 10) == :heard
expect Score { reached: 1, spare_ticks: 900 }.review(2, 10) == :shouting
