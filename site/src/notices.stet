// The notices that say where a track's guests are about to go.
import ./hotel { Venue }
import ./schedule {
  Convention, Seat, Session, Ticket, current_session, ticks_per_second, track_size,
}
import ./vector { Vector }
import ./wayfinding { Wayfinder }

// A notice goes up this long before the first guest sets off.
const warning_ticks = 3 * ticks_per_second

pub data Notice { convention: Convention, from: Venue, to: Venue }

pub fn Notice.words(self) -> Text { "To {@to.label}" }

// The way that the guests will start. They fill their bay, so it's the average across that.
pub fn Notice.direction(self, wayfinder: Wayfinder) -> Vector {
  var total = Vector {}
  for across in -3..=3 {
    total += wayfinder.heading(@from.place(Vector(F64(across), 3.0)), @to)
  }

  total.with_length(1.0)
}

pub fn notices_at(program: [Session], tick: Int) -> List<Notice> {
  claim every notice in result {
    any session in program { notice_for(program, session, tick) == notice }
  }

  claim every session in program {
    if notice_for(program, session, tick) is some(notice) { result.has(notice) }
  }

  program.filter_map(session => notice_for(program, session, tick))
}

// The notice for the guests who are called to `session`, if it's up at this tick.
fn notice_for(program: [Session], session: Session, tick: Int) -> Notice? {
  // It's up from 18 seconds before the session, until the last guest leaves with 7.1 to go.
  claim (result is not none)
    == (-540 <= tick - session.start_second * 30 < -213
      and venue_of(program, ticket_to(session, 0), session.start_second * 30 - 451) is not none)

  // Every guest of the track is at the one venue until they set off, and then heads for the other.
  claim if result is some(notice) {
    notice.convention == session.convention and every seat: Seat {
      ticket = ticket_to(session, seat)
      venue_of(program, ticket, ticket.departure(session) - 1) == notice.from
        and venue_of(program, ticket, ticket.departure(session)) == notice.to
    }
  }

  (first, last) = (ticket_to(session, 0), ticket_to(session, track_size - 1))
  sets_off = first.departure(session)
  if tick < sets_off - warning_ticks or tick >= last.departure(session) { return none }

  // It asks the schedule just as a guest does, so it can't say anything else.
  from = program[try current_session(program, first, sets_off - 1)].venue
  to = program[try current_session(program, first, sets_off)].venue
  Notice { convention: session.convention, from, to }
}

fn ticket_to(session: Session, seat: Seat) -> Ticket {
  Ticket { convention: session.convention, track: session.track, seat }
}

spec fn venue_of(program: [Session], ticket: Ticket, tick: Int) -> Venue? {
  program[try current_session(program, ticket, tick)].venue
}
