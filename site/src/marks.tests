import json
import ./helpers { records_json }

// Each score is a booking's number, the microphones reached and the ticks to spare.
fn records_of(scores: [(Int, Int, Int)]) -> Records {
  entries = scores.map(
    ((
      number,
      reached,
      spare,
    )) => "\"booking-{number}\":\{\"reached\":{reached},\"spare_ticks\":{spare}}"
  )
  json.decode<Records>(records_json(entries))
}

test "before any booking is played, none is won and the season begins on 1" {
  records = json.decode<Records>(`{"by_day":{"friday":{"reached":6,"spare_ticks":9000}}}`)
  expect booking_numbers.all(number => mark_of(records, number) == :unplayed)
  expect total(records) == "0 of 30 won, 0 ovations" and first_unwon(records) == 1
}

test "each booking is marked by its own size and par, and an ovation counts as a win" {
  // Booking 1 has a par of 25 seconds, and booking 3 of 37. Booking 11 has eight microphones.
  records =
    records_of([(1, 6, 750), (2, 6, 3), (3, 6, 1107), (4, 0, 0), (11, 7, 9000), (12, 8, 30)])
  expect [1, 2, 3, 4, 5, 11, 12].map(number => mark_of(records, BookingNumber(number)))
    == [:ovation, :won, :won, :played, :unplayed, :played, :won]
  expect total(records) == "4 of 30 won, 1 ovation" and first_unwon(records) == 4
}

test "the season begins on the last booking if only that is left, and on 1 once all are won" {
  all_but_last = List.filled_by(29, i => (i + 1, 10, 9000))
  expect first_unwon(records_of(all_but_last)) == 30
  finished = records_of(all_but_last + [(30, 10, 30)])
  expect first_unwon(finished) == 1 and total(finished) == "30 of 30 won, 29 ovations"
}
