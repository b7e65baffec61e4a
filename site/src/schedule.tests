import ./helpers { all_plans, session_of }

const sample: List<Session> = [
  session_of(:beekeepers, 0, :talk, :rose),
  session_of(:magicians, 0, :talk, :rose),
  session_of(:beekeepers, 20, :talk, :rose),
  session_of(:magicians, 30, :talk, :rose),
  session_of(:beekeepers, 40, :talk, :rose, track: 1),
]

test "guests leave for their next session one by one, starting 15 seconds before it" {
  first = Ticket { convention: :beekeepers, track: 0, seat: 0 }
  expect current_session(sample, first, 149) == 0
  expect current_session(sample, first, 150) == 2

  eleventh = Ticket { ..first, seat: 10 }
  expect current_session(sample, eleventh, 179) == 0
  expect current_session(sample, eleventh, 180) == 2
}

test "later sessions of another convention or track are ignored" {
  expect current_session(sample, Ticket { convention: :beekeepers, track: 0, seat: 0 }, 9_999) == 2
  expect current_session(sample, Ticket { convention: :magicians, track: 0, seat: 0 }, 9_999) == 3
}

test "the guest list has a full track for each opening session" {
  tickets = guest_list(sample)
  expect tickets.size == 160 and tickets.count(ticket => ticket.convention == :magicians) == 80
  expect tickets.all(ticket => current_session(sample, ticket, 0) is not none)
}

expect time_of_day(0) == "8:00 am"
expect time_of_day(48 * 30 - 1) == "11:55 am"
expect time_of_day(48 * 30) == "12:00 pm"
expect time_of_day(61 * 30) == "1:05 pm"
expect in_seconds(75) == "2.5 s"

// The schedule's and the day's claims go by a session's position, and take these for granted.
test "each program is in order of time, opens each track once, and has one talk at a time" {
  program = each(all_plans()).program
  for i, session in program {
    track = program.filter(other => other.track == session.track)
    expect track.count(other => other.start_second == 0) == 1
    expect track.all(other => other.convention == session.convention)
    for earlier in program[..i] {
      are_talks = earlier.activity == :talk and session.activity == :talk
      expect earlier.start_second <= session.start_second
      expect earlier.start_second != session.start_second or not are_talks
    }
  }
}

test "no track is due at a venue until the one before has been called away" {
  program = each(all_plans()).program
  for session in program {
    for track in 0..6 {
      latest = program.last_where(
        other => other.track == track and other.start_second <= session.start_second
      )
      expect track == session.track or latest?.venue != session.venue
    }
  }
}
