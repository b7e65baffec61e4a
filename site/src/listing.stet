// How a day or a booking is written down. `weekend` and `bookings/` have the listings themselves.
import ./day { Plan }
import ./hotel { Venue }
import ./layouts { Layout }
import ./schedule { Activity, Convention, Session }
import ./vector { Vector }

// An ovation takes every microphone, with `par_seconds` to spare in all. `start` is where the
// coordinator begins.
pub data Listing {
  name: Text,
  par_seconds: Int,
  layout: Layout,
  start: Vector,
  tracks: List<Track>,
}

pub fn Listing.plan(self) -> Plan {
  Plan { program: program_of(@tracks), partitions: @layout.partitions(), start: @start }
}

// One line of a track's schedule: the second at which it starts, what it is, where, and its title.
pub type Entry = (u16, Activity, Venue, Text)
pub data Track { convention: Convention, entries: List<Entry> }

pub fn Track.new(convention: Convention, take entries: List<Entry>) -> Track {
  Track { convention, entries }
}

fn program_of(tracks: [Track]) -> List<Session> {
  var program = List<Session>()
  for track, listed in tracks {
    for (start_second, activity, venue, title) in listed.entries {
      program.push(Session {
        convention: listed.convention,
        track,
        start_second,
        activity,
        venue,
        title,
      })
    }
  }

  program.sorted_by(session => session.start_second)
}
