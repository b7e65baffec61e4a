import ./day { Day }
import ./helpers { all_plans }
import ./understudy
import ./weekend { Weekday }

fn on_friday(tick: Int) -> List<Text> {
  notices_at(Weekday.friday.listing.plan().program, tick)
    .map(notice => "{notice.convention.label} at {notice.from.label}: {notice.words()}")
}

test "Friday's first notices go up three seconds early, and come down as the last guest leaves" {
  garden = "Beekeepers at Garden: To Velvet Stage"
  clover = "Beekeepers at Clover Stage: To Garden"
  crystal = "Magicians at Crystal Stage: To Foyer"
  lounge = "Magicians at Lounge: To Rose Stage"
  expect on_friday(0) == [garden] and on_friday(59) == [garden]
  expect on_friday(60) == [garden, clover] and on_friday(3 * 30) == [garden, clover]
  expect on_friday(266) == [garden, clover, crystal] and on_friday(267) == [clover, crystal]
  expect on_friday(10 * 30) == [clover, crystal] and on_friday(12 * 30 - 1) == [clover, crystal]
  expect on_friday(12 * 30) == [clover, crystal, lounge]
}

expect notices_at([], 0).is_empty()

test "no venue has two notices at once, and none sends guests to where they are" {
  program = each(all_plans()).program
  for tick in 0..160 * ticks_per_second by 3 {
    notices = notices_at(program, tick)
    expect Set.of(notices.map(notice => notice.from)).size == notices.size
    expect notices.all(notice => notice.from != notice.to)
  }
}

// This goes by where the guests walk, and not by the schedule.
test "guests leave from their notice, start the way of its arrow, and get to the place it names" {
  set_time_limit(600s)
  plan = each(all_plans())

  // These are everyone's places, once a second.
  var today = Day(plan), places = List<List<Vector>>()
  for _ in 0..(plan.program.last()?.start_second else 0) + 11 {
    places.push(today.crowd.floor.guests.map(Vector.of))
    for _ in 0..ticks_per_second { understudy.play_tick(edit today) }
  }

  for session in plan.program.filter(listed => listed.start_second > 0) {
    second = Int(session.start_second) - 15
    notice = notice_for(plan.program, session, second * ticks_per_second)
      else panic("a track leaves with no notice")
    var start = Vector {}
    for i, guest in today.crowd.guests {
      if guest.ticket.track != session.track { continue }
      leaves = second + guest.ticket.seat / 10
      expect guest.ticket.convention == notice.convention
      expect places[leaves][i].distance_to(notice.from.anchor()) < 8.0
      expect places[leaves..=second + 25].any(all => notice.to.bay_has(all[i]))
      start += places[leaves + 2][i] - places[leaves][i]
    }

    // On the whole they start within 30 degrees of the arrow.
    expect start.with_length(1.0).dot(notice.direction(today.crowd.wayfinder)) > 0.866
  }
}
