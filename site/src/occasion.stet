// What can be played: one of the three days, or one of the season's bookings.
import ./day { Plan }
import ./season { BookingNumber, booking }
import ./weekend { Weekday }

pub type Occasion = day(Weekday) | booking(BookingNumber)

pub fn Occasion.label(self) -> Text {
  match self {
    :day(weekday) => weekday.label
    :booking(number) => "Booking {number}"
  }
}

// Its score and its picture are saved under this.
pub fn Occasion.saved_name(self) -> Text {
  match self {
    :day(weekday) => weekday.name
    :booking(number) => "booking-{number}"
  }
}

pub fn Occasion.plan(self) -> Plan {
  match self {
    :day(weekday) => weekday.plan()
    :booking(number) => booking(number).plan()
  }
}

pub fn Occasion.par_seconds(self) -> Int {
  match self {
    :day(weekday) => weekday.par_seconds
    :booking(number) => booking(number).par_seconds
  }
}

expect Occasion.day(:friday).saved_name() == "friday"
expect Occasion.booking(10).saved_name() == "booking-10"
