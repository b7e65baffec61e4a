import ./day { Day, Outcome }
import ./schedule { ticks_per_second }
import ./score { Score }
import ./understudy

fn played(weekday: Weekday, showing: Convention, play_tick: fn(edit Day)) -> List<Outcome> {
  var today = Day(weekday.plan())
  if today.showing != showing { today.flip_badge() }
  while not today.is_over() { play_tick(edit today) }
  today.outcomes
}

fn never_flip(edit today: Day) { today.advance(understudy.heading(today)) }

test "every microphone can be reached with a second and a half to spare, and par can be met" {
  weekday = each(Weekday.all)
  outcomes = played(weekday, :beekeepers, understudy.play_tick)
  expect outcomes.size >= 6
  expect outcomes.all(outcome => outcome is :reached(spare) and spare >= 45)
  expect Score.of(outcomes).review(outcomes.size, weekday.par_seconds) == :ovation
}

test "no day can be won on foot, even in an empty hotel" {
  plan = each(Weekday.all).plan()
  var today =
    Day(Plan { ..plan, program: plan.program.filter(session => session.activity == :talk) })
  while not today.is_over() { never_flip(edit today) }
  expect today.crowd.guests.is_empty() and today.outcomes.has(:missed)
}

test "the same player misses a microphone if she never flips her badge" {
  expect played(each(Weekday.all), each(Convention.all), never_flip).has(:missed)
}

test "no track is due at a venue until the one before has been called away" {
  program = each(Weekday.all).plan().program
  for session in program {
    for track in 0..6 {
      latest = program.last_where(
        other => other.track == track and other.start_second <= session.start_second
      )
      expect track == session.track or latest?.venue != session.venue
    }
  }
}

test "every guest gets to every session on their track, at most ten seconds late" {
  set_time_limit(120s)
  var today = Day(each(Weekday.all).plan())
  var attended = Set<(Int, Int)>()
  for position, session in copy today.crowd.program {
    while today.crowd.tick < session.start_tick() + 10 * ticks_per_second {
      if today.crowd.tick % 10 == 0 { note_attendance(edit attended, today) }
      today.advance(Vector {})
    }

    for i, guest in today.crowd.guests {
      expect attended.has((i, position)) == (guest.ticket.track == session.track)
    }
  }
}

fn note_attendance(edit attended: Set<(Int, Int)>, today: Day) {
  for i, guest in today.crowd.guests {
    venue = today.crowd.program[guest.session].venue
    if venue.bay_has(today.crowd.place_of(i)) { attended.add((i, guest.session)) }
  }
}
