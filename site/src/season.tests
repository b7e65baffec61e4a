import ./course { Course }
import ./day { Day, Outcome, Plan }
import ./score { Score }
import ./understudy
import ./weekend { Weekday }
import ./vector { Vector }

// A booking's guests and microphones, and how many of those the trick has to miss.
table size_of(number: Int) -> (Int, Int, Int) {
  1..=10  => (320, 6, 2)
  11..=20 => (400, 8, 3)
  else    => (480, 10, 4)
}

test "a booking has its size, both conventions' talks within 150 seconds, and no title twice" {
  number = each(booking_numbers)
  today = Day(booking(number).plan())
  (guests, microphones, _) = size_of(number)
  expect today.crowd.guests.size == guests and today.talks.size == microphones
  expect talk_count(number) == microphones
  expect Set.of(today.talks.map(talk => talk.convention)).size == 2
  expect today.talks.all(talk => talk.start_second <= 150)
  expect Set.of(today.crowd.program.map(session => session.title)).size == today.crowd.program.size
}

test "no two bookings share a name, a program or a talk, and no two in a row share a layout" {
  expect bookings.size == booking_count
  expect Set.of(bookings.map(listed => listed.name)).size == booking_count
  programs = bookings.map(listed => listed.plan().program)
  expect Set.of(programs.map(program => program.map(at => (at.start_second, at.venue)))).size
    == booking_count
  talks = programs.flat_map(program => program.filter(session => session.activity == :talk))
  expect Set.of(talks.map(talk => talk.title)).size == talks.size
  for i in 1..booking_count { expect bookings[i].layout != bookings[i - 1].layout }
}

// 85% of a total, to the nearest second.
fn par_for(tenths: Int) -> Int { (tenths * 85 + 500) / 1000 }

expect par_for(613) == 52 and par_for(605) == 51 and par_for(606) == 52

test "the understudy gets an ovation with 1.5 seconds in hand at each microphone, and sets par" {
  set_time_limit(600s)
  listed = booking(each(booking_numbers))
  var today = Day(listed.plan()), last_flip = -15
  while not today.is_over() {
    move = understudy.next_move(today)
    if move.flips {
      expect today.crowd.tick >= last_flip + 15
      last_flip = today.crowd.tick
    }

    move.make(edit today)
  }

  score = Score.of(today.outcomes)
  expect today.outcomes.all(outcome => outcome.spare_ticks() >= 45)
  expect listed.par_seconds == par_for(score.spare_ticks / 3)
  expect score.review(today.talks.size, listed.par_seconds) == :ovation
}

// When a microphone becomes the next, she takes `delay` ticks to wear its talk's badge and press it
// once. Then she waits.
fn play_trick(plan: Plan, delay: Int) -> List<Outcome> {
  var today = Day(plan), course: Course? = none
  while not today.is_over() {
    if today.crowd.tick == (today.latest()?.tick else 0) + delay {
      talk = copy today.talks[today.outcomes.size]
      if today.showing != talk.convention { today.flip_badge() }
      course = Course(today.crowd.floor.walls, talk.venue.microphone().to_point())
    }

    heading = course?.heading(today.crowd.floor.coordinator)
    if heading is none { course = none }
    today.advance(heading else Vector {})
  }

  today.outcomes
}

// This shows that the trick is played as well here as it is by people.
test "the trick takes 23 of the three days' 24 microphones, with two ovations" {
  set_time_limit(120s)
  (weekday, reached, is_ovation) =
    each((Weekday.friday, 6, true), (Weekday.saturday, 8, true), (Weekday.sunday, 9, false))
  outcomes = play_trick(weekday.listing.plan(), 0)
  score = Score.of(outcomes)
  expect score.reached == reached
  expect (score.review(outcomes.size, weekday.listing.par_seconds) == :ovation) == is_ovation
}

test "the trick misses enough of each booking, played at once or half a second late" {
  set_time_limit(900s)
  number = each(booking_numbers)
  outcomes = play_trick(booking(number).plan(), each(0, 15))
  expect outcomes.count(outcome => outcome == :missed) >= size_of(number).2
}
