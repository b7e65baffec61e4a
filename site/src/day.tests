import ./helpers { session_of }

const north = Vector(0.0, -1.0)

fn talk(start_second: u16, venue: Venue) -> Session {
  session_of(:magicians, start_second, :talk, venue)
}

// She starts 3.4 meters, or two seconds' walk, from being in reach of the Crystal Stage's
// microphone.
fn day_with(talks: List<Session>) -> Day {
  opening = session_of(:magicians, 0, :mingle, :orchard)
  Day(Plan { program: [opening] + talks, partitions: [], start: Vector(22.0, 6.5) })
}

fn run(edit day: Day, ticks: Int, heading: Vector) {
  for _ in 0..ticks { day.advance(heading) }
}

test "reaching a microphone early settles it, and makes the next one hers" {
  var day = day_with([talk(4, :crystal), talk(30, :opal)])
  run(edit day, 70, north)

  // Getting up to speed costs her four ticks.
  expect day.outcomes is [:reached(55 | 56)]
  expect day.next_talk()?.venue == :opal and not day.is_over()
}

test "a microphone is missed at the very tick that its talk starts" {
  var day = day_with([talk(4, :crystal)])
  run(edit day, 119, Vector {})
  expect day.outcomes.is_empty()
  run(edit day, 1, Vector {})
  expect day.outcomes == [:missed] and day.is_over()
  run(edit day, 90, north)
  expect day.outcomes == [:missed]
}

// The claims take the distance and the microphone's place from the code, so these are by hand.
test "a microphone is in reach from 1.1 meters, and no further" {
  (venue, microphone, away) = each(
    (Venue.crystal, Vector(22.0, 2.0), Vector(0.6, 0.8)),
    (Venue.velvet, Vector(32.0, 24.0), Vector(-0.8, -0.6)),
    (Venue.garden, Vector(2.0, 7.0), Vector(0.0, 1.0)),
    (Venue.lounge, Vector(42.0, 19.0), Vector(-1.0, 0.0)),
  )
  distance = each(1.09, 1.11)
  var day =
    Day(Plan { program: [talk(4, venue)], partitions: [], start: microphone + away * distance })
  run(edit day, 120, Vector {})
  expect day.outcomes == [if distance < 1.1 { :reached(119) } else { :missed }]
}

test "talks that start together, or at the very start of the day, are each settled" {
  var day = day_with([talk(0, :rose), talk(4, :opal), talk(4, :crystal)])
  run(edit day, 121, north)
  expect day.outcomes == [:missed, :missed, :missed] and day.is_over()
  expect day.journal.route_in(day.span_of(each(0, 2))).size == 1
}

test "a leg runs from when one microphone was settled to when the next was" {
  var day = day_with([talk(4, :crystal), talk(6, :opal)])
  run(edit day, 200, north)
  reached_at = 120 - day.outcomes[0].spare_ticks()
  expect day.span_of(0) == Span { first: 0, last: reached_at }
  expect day.span_of(1) == Span { first: reached_at, last: 180 }
  expect day.span_of(none) == Span { first: 0, last: 180 }
}

test "a later talk's microphone can't be done out of turn" {
  var day = day_with([talk(4, :opal), talk(30, :crystal)])
  run(edit day, 80, north)
  expect day.outcomes.is_empty()
}

test "the crowd is the same however many flips led to the badge that's showing" (
  flips: List<Bool>,
) {
  program = [session_of(:magicians, 0, :mingle, :crystal)]
  var steady = Day(Plan { program, partitions: [], start: Vector(22.0, 5.0) })
  var fidgety = copy steady
  for is_flipped in flips[..min(flips.size, 10)] {
    if is_flipped { steady.flip_badge() }
    for _ in 0..(if is_flipped { 3 } else { 2 }) { fidgety.flip_badge() }
    steady.advance(north)
    fidgety.advance(north)
  }

  expect steady.crowd == fidgety.crowd
}

// She reaches the first microphone at about tick 64 and misses the second at 90, so each pair of
// ticks has no verdict between them. The guests' places are noted at every eighth tick.
test "a day returns to just what it was, and the same moves give the same day again" {
  (tick, turn) = each((0, 60), (1, 60), (7, 60), (8, 60), (9, 60), (70, 89), (89, 89), (90, 190))
  var day = day_with([talk(3, :crystal), talk(3, :opal)])
  run(edit day, tick, north)
  (earlier, snapshot) = (copy day, day.snapshot())
  var later = copy day
  later.flip_badge()
  run(edit later, 100, north)
  expect later.outcomes is [:reached(_), :missed]

  day.flip_badge()
  run(edit day, turn - tick, north)
  day.return_to(snapshot)
  expect day == earlier
  day.flip_badge()
  run(edit day, 100, north)
  expect day == later
}
