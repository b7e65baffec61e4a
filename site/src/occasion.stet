// What can be played: one of the three days, or one of the season's bookings.
import ./listing { Listing }
import ./season { BookingNumber, booking }
import ./weekend { Weekday }

pub type Occasion = day(Weekday) | booking(BookingNumber)

pub fn Occasion.listing(self) -> read Listing {
  match self {
    :day(weekday) => weekday.listing
    :booking(number) => booking(number)
  }
}

pub fn Occasion.label(self) -> Text {
  match self {
    :day(weekday) => weekday.label
    :booking(number) => "Booking {number}"
  }
}

// What the opening screen says of it.
pub fn Occasion.hint(self) -> Text {
  match self {
    :day(weekday) => weekday.hint()
    :booking(_) => "{@label()}. Par is {@listing().par_seconds} s to spare."
  }
}

// Its score and its picture are saved under this.
pub fn Occasion.saved_name(self) -> Text {
  match self {
    :day(weekday) => weekday.name
    :booking(number) => "booking-{number}"
  }
}

// What a win leads on to.
pub fn Occasion.next(self) -> Occasion? {
  match self {
    :day(weekday) => if weekday.next() is some(tomorrow) { :day(tomorrow) } else { :booking(1) }
    :booking(number) => :booking(try BookingNumber.of(number + 1))
  }
}

// The words on a button that goes on to this one.
pub fn Occasion.way_on(self) -> Text {
  match self {
    :day(weekday) => "On to {weekday.label}"
    :booking(number) => "On to booking {number}"
  }
}

// The words on a button that goes back to its opening screen.
pub table Occasion.way_back(self) -> Str {
  :day(_)     => "Choose a day"
  :booking(_) => "Back to the season"
}

expect Occasion.day(:saturday).next() == :day(:sunday)
  and Occasion.day(:sunday).next() == :booking(1)

expect Occasion.booking(29).next() == :booking(30) and Occasion.booking(30).next() is none
expect Occasion.day(:saturday).listing().name == "Longer partitions"
expect Occasion.day(:friday).hint() == "Each talk's own audience is going your way."
expect Occasion.day(:friday).saved_name() == "friday"
expect Occasion.booking(10).saved_name() == "booking-10"
