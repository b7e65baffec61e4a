// Whatever she does, guests get to their sessions, on the three days and at every booking.
import ./day { Day, Plan }
import ./helpers { all_plans }
import ./schedule { ticks_per_second }
import ./season { booking, booking_numbers }
import ./understudy
import ./vector { Vector }
import ./weekend { Weekday }

test "every guest gets to every session on their track, at most ten seconds late" {
  set_time_limit(600s)
  expect_full_attendance(each(all_plans()), (edit today) => today.advance(Vector {}))
}

const doorways = [Vector(7.0, 9.25), Vector(7.0, 16.75), Vector(37.0, 9.25), Vector(37.0, 16.75)]

test "guests still attend when a stranger stands in a doorway all day" {
  set_time_limit(300s)
  post = each(doorways)
  plan = Plan { ..each(Weekday.all).listing.plan(), start: post }
  expect_full_attendance(plan, (edit today) => obstruct(edit today, nearest_guest(today), post))
}

test "guests still attend a booking when a stranger stands in one of its doorways" {
  set_time_limit(600s)
  number = each(booking_numbers)
  post = doorways[number % 4]
  plan = Plan { ..booking(number).plan(), start: post }
  expect_full_attendance(plan, (edit today) => obstruct(edit today, nearest_guest(today), post))
}

test "guests still attend when a stranger has them in a corner" {
  set_time_limit(120s)
  post = each(Vector(8.4, 23.6), Vector(25.6, 2.4), Vector(25.2, 3.4), Vector(39.0, 22.4))
  plan = Plan { ..Weekday.friday.listing.plan(), start: post }
  expect_full_attendance(plan, (edit today) => obstruct(edit today, nearest_guest(today), post))
}

test "a guest still attends when a stranger keeps stepping in front of them" {
  set_time_limit(120s)
  expect_full_attendance(each(Weekday.all).listing.plan(), (edit today) => {
    place = today.crowd.place_of(0)
    venue = today.crowd.program[today.crowd.guests[0].session].venue
    obstruct(edit today, 0, place + today.crowd.wayfinder.heading(place, venue) * 0.9)
  })
}

test "guests still attend when she flips three times a second in a doorway" {
  set_time_limit(120s)
  expect_full_attendance(
    Plan { ..each(Weekday.all).listing.plan(), start: doorways[0] },
    (edit today) => {
      if today.crowd.tick % 10 == 0 { today.flip_badge() }
      head_for(edit today, doorways[0])
    },
  )
}

test "guests still attend when she plays to win" {
  set_time_limit(600s)
  expect_full_attendance(each(all_plans()), understudy.play_tick)
}

fn nearest_guest(today: Day) -> Int {
  here = today.crowd.coordinator()
  everyone = List.filled_by(today.crowd.guests.size, i => i)
  everyone.min_by(i => today.crowd.place_of(i).distance_to(here)) else panic("there are no guests")
}

// For one tick, she makes for `post` wearing the badge that's strange to this guest.
fn obstruct(edit today: Day, guest: Int, post: Vector) {
  if today.showing == today.crowd.guests[guest].ticket.convention { today.flip_badge() }
  head_for(edit today, post)
}

fn head_for(edit today: Day, post: Vector) {
  today.advance((post - today.crowd.coordinator()) * 3.0)
}

fn expect_full_attendance(plan: Plan, play_tick: fn(edit Day)) {
  var today = Day(plan)
  var attended = Set<(Int, Int)>()
  for position, session in copy today.crowd.program {
    while today.crowd.tick < session.start_tick() + 10 * ticks_per_second {
      if today.crowd.tick % 10 == 0 { note_attendance(edit attended, today) }
      play_tick(edit today)
    }

    for i, guest in today.crowd.guests {
      expect attended.has((i, position)) == (guest.ticket.track == session.track)
    }
  }
}

fn note_attendance(edit attended: Set<(Int, Int)>, today: Day) {
  for i, guest in today.crowd.guests {
    venue = today.crowd.program[guest.session].venue
    if venue.bay_has(today.crowd.place_of(i)) { attended.add((i, guest.session)) }
  }
}
