// How the player stands in the season, going by each booking's best score.
import ./record_book { Records }
import ./schedule { ticks_per_second }
import ./season { BookingNumber, booking, booking_count, booking_numbers, talk_count }

pub table Mark | is_win: Bool {
  unplayed     | false
  played       | false
  won          | true
  ovation      | true
}

pub fn mark_of(records: Records, number: BookingNumber) -> Mark {
  claim match records.best(:booking(number)) {
    none => result == :unplayed
    some(best) => {
      is_won = best.reached != 0 and best.reached >= talk_count(number)
      has_par = best.spare_ticks >= booking(number).par_seconds * ticks_per_second
      result == if not is_won { Mark.played } else if has_par { :ovation } else { :won }
    }
  }

  best = records.best(:booking(number)) else return :unplayed
  match best.review(talk_count(number), booking(number).par_seconds) {
    :silence | :shouting => :played
    :heard => :won
    :ovation => :ovation
  }
}

// The booking that the season begins on.
pub fn first_unwon(records: Records) -> BookingNumber {
  claim every earlier: BookingNumber { earlier >= result or mark_of(records, earlier).is_win }
  claim not mark_of(records, result).is_win
    or (result == 1 and every number: BookingNumber { mark_of(records, number).is_win })

  booking_numbers.first_where(number => not mark_of(records, number).is_win) else 1
}

pub fn total(records: Records) -> Text {
  wins = booking_numbers.count(number => mark_of(records, number).is_win)
  ovations = booking_numbers.count(number => mark_of(records, number) == :ovation)
  "{wins} of {booking_count} won, {ovations.with_noun("ovation", "ovations")}"
}
