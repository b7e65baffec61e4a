import ./day { Plan }
import ./helpers { all_plans }

fn never_flip(edit today: Day) { today.advance(heading(today)) }

test "no day or booking can be won on foot, even in an empty hotel" {
  plan = each(all_plans())
  var today = Day(Plan { ..plan, program: plan.talks() })
  while not today.is_over() { never_flip(edit today) }
  expect today.crowd.guests.is_empty() and today.outcomes.has(:missed)
}

test "the understudy misses a microphone if she never flips her badge" {
  set_time_limit(600s)
  var today = Day(each(all_plans()))
  if today.showing != each(Convention.all) { today.flip_badge() }
  while not today.is_over() and not today.outcomes.has(:missed) { never_flip(edit today) }
  expect today.outcomes.has(:missed)
}
