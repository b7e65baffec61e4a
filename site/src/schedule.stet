// The two conventions' programs, and which session each guest is heading for.
import ./hotel { Venue }

// The game's time is counted in ticks from the start of the day.
pub const ticks_per_second = 30

// Each convention is split into tracks of this many guests, who follow the same sessions.
pub const track_size = 80

// A session calls its track this long before it starts. The first guest sets off then, and the rest
// follow one by one, which draws them out into a stream.
const call_seconds = 15
const ticks_between_guests = 3

pub table Convention | label: Str   | member: Str {
  beekeepers         | "Beekeepers" | "Beekeeper"
  magicians          | "Magicians"  | "Magician"
}

pub table Convention.other(self) -> Convention {
  :beekeepers => :magicians
  :magicians  => :beekeepers
}

// Only a talk has a microphone.
pub type Activity = talk | mingle | line

pub data Session {
  convention: Convention,
  track: Int,
  start_second: u16,
  activity: Activity,
  venue: Venue,
  title: Text,
}

pub fn Session.start_tick(self) -> Int { Int(@start_second) * ticks_per_second }

pub type Seat = Int where 0 <= it < track_size
pub data Ticket { convention: Convention, track: Int, seat: Seat }

// The tick at which this guest leaves for a session.
pub fn Ticket.departure(self, session: Session) -> Int {
  session.start_tick() - call_seconds * ticks_per_second + @seat * ticks_between_guests
}

fn Ticket.is_called_to(self, session: Session, tick: Int) -> Bool {
  session.convention == @convention and session.track == @track and @departure(session) <= tick
}

// The position in `program` of the session that a guest is at, or is walking to.
pub fn current_session(program: [Session], ticket: Ticket, tick: Int) -> Int? {
  claim (result is none) == (not program.any(session => ticket.is_called_to(session, tick)))
  claim if result is some(found) {
    0 <= found < program.size
      and ticket.is_called_to(program[found], tick)
      and every later in found + 1..program.size { not ticket.is_called_to(program[later], tick) }
  }

  // Nobody is ever sent to the other convention's session.
  claim if result is some(found) { program[found].convention == ticket.convention }

  // Nor to another track's, nor more than 15 seconds early.
  claim if result is some(found) {
    program[found].track == ticket.track
      and (program[found].start_second - 15) * ticks_per_second <= tick
  }

  // With 7 seconds to go before a session of theirs, nobody is still at an earlier one.
  claim every i, session in program {
    if session.convention == ticket.convention
        and session.track == ticket.track
        and (session.start_second - 7) * ticks_per_second <= tick {
      result is some(found) and found >= i
    }
  }

  program.find_last_where(session => ticket.is_called_to(session, tick))
}

// Every track opens with a session at the very start of the day, so those give the guest list.
pub fn guest_list(program: [Session]) -> List<Ticket> {
  claim is_guest_list(result, program)

  var tickets = List<Ticket>()
  for opening in program.filter(session => session.start_second == 0) {
    for seat in 0..track_size {
      tickets.push(Ticket { convention: opening.convention, track: opening.track, seat })
    }
  }

  tickets
}

// There's one ticket for each seat of each opening session, and no others.
pub spec fn is_guest_list(tickets: [Ticket], program: [Session]) -> Bool {
  openings = program.filter(session => session.start_second == 0)
  tickets.size == openings.size * track_size and every i, ticket in tickets {
    ticket.convention == openings[i / track_size].convention
      and ticket.track == openings[i / track_size].track
      and ticket.seat == i % track_size
  }
}

// The hotel's clock starts at eight, and runs five minutes to each second.
pub fn time_of_day(tick: Int) -> Text {
  minutes = 8 * 60 + tick / ticks_per_second * 5
  hour = minutes / 60
  "{(hour + 11) % 12 + 1}:{(minutes % 60).zero_pad(2)} {if hour < 12 { "am" } else { "pm" }}"
}

pub fn in_seconds(ticks: Int) -> Text { "{(F64(ticks) / F64(ticks_per_second)).to_fixed(1)} s" }
