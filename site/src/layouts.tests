import ./helpers { all_floors }
import ./hotel { Venue }
import ./season { booking, booking_numbers }
import ./vector { Vector }
import ./walls { Point }
import ./weekend { Weekday }

test "the season has eight layouts, which differ from each other and from the three days'" {
  days = Weekday.all.map(weekday => weekday.listing.layout)
  bookings = booking_numbers.map(number => booking(number).layout)
  expect Set.of(bookings).size == 8 and Set.of(days + bookings).size == 11
  expect Layout.all.size == 11 and Set.of(all_floors()).size == 11
}

test "no partition reaches into a bay, where guests walk straight to their spots" {
  for partition in each(Layout.all).partitions() {
    for x in partition.left..=partition.right by 50 {
      for y in partition.top..=partition.bottom by 50 {
        expect not Venue.all.any(venue => venue.bay_has(Vector.of(Point { x, y })))
      }
    }
  }
}
