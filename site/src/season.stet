// The season's bookings. Their programs came from a search by simulation, and hold only for the
// present steering, so season.tests plays every one.
import ./bookings/early
import ./bookings/late
import ./bookings/middle
import ./day { Plan }
import ./layouts { Layout }
import ./vector { Vector }
import ./weekend { Track, program_of }

pub const booking_count = 30
pub type BookingNumber = Int where 1 <= it <= booking_count

pub const booking_numbers: List<BookingNumber> =
  List.filled_by(booking_count, i => BookingNumber(i + 1))

// `par_seconds` is 85% of what the understudy spares, and `start` is where the coordinator begins.
pub data Booking {
  name: Text,
  par_seconds: Int,
  layout: Layout,
  start: Vector,
  tracks: List<Track>,
}

const bookings: List<Booking> = early.bookings + middle.bookings + late.bookings

pub fn booking(number: BookingNumber) -> read Booking { bookings[number - 1] }

pub fn Booking.plan(self) -> Plan {
  Plan { program: program_of(@tracks), partitions: @layout.partitions(), start: @start }
}

pub fn Booking.talk_count(self) -> Int {
  @tracks.sum(track => track.entries.count(entry => entry.1 == :talk))
}
