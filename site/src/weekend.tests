import ./day { Day }
import ./score { Score }
import ./understudy

test "every microphone can be reached with a second and a half to spare, and par can be met" {
  weekday = each(Weekday.all)
  var today = Day(weekday.listing.plan())
  while not today.is_over() { understudy.play_tick(edit today) }
  outcomes = today.outcomes
  expect outcomes.size >= 6
  expect outcomes.all(outcome => outcome is :reached(spare) and spare >= 45)
  expect Score.of(outcomes).review(outcomes.size, weekday.listing.par_seconds) == :ovation
}
