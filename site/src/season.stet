// The season's bookings. Their programs came from a search by simulation, and hold only for the
// present steering, so season.tests plays every one. Par is 85% of what the understudy spares.
import ./bookings/early
import ./bookings/late
import ./bookings/middle
import ./listing { Listing }

pub const booking_count = 30
pub type BookingNumber = Int where 1 <= it <= booking_count

pub const booking_numbers: List<BookingNumber> =
  List.filled_by(booking_count, i => BookingNumber(i + 1))

const bookings: List<Listing> = early.bookings + middle.bookings + late.bookings

pub fn booking(number: BookingNumber) -> read Listing { bookings[number - 1] }

// These are counted as the page is built, since the opening screen needs all thirty at once.
const talk_counts: List<Int> = bookings.map(listed => listed.plan().talks().size)

pub fn talk_count(number: BookingNumber) -> Int { talk_counts[number - 1] }
