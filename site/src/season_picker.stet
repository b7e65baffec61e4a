// All the season's bookings, to choose from, and how the player stands in each.
import icons { Icon }
import ./game
import ./marks { Mark, mark_of }
import ./records
import ./season { BookingNumber, booking_numbers }

// They're radio buttons, so that Tab stops once and the arrow keys move among them.
pub view SeasonPicker(chosen: BookingNumber) {
  <div class="season">
    <p class="total">{marks.total(records.book)}</p>
    <div class="bookings" role="radiogroup" aria-label="Booking">
      for number in booking_numbers {
        mark = mark_of(records.book, number)
        <label class="is-{mark.name}">
          <input
            type="radio"
            name="booking"
            aria-label="Booking {number}, {mark.name}"
            checked={number == chosen}
            on.change={game.brief(:booking(number))}
          />
          "{number}" <MarkIcon mark={mark}/>
        </label>
      }
    </div>
    <ul class="marks" aria-hidden="true">
      for mark in Mark.all {
        <li class="is-{mark.name}"><MarkIcon mark={mark}/>{mark.name}</li>
      }
    </ul>
  </div>
}

view MarkIcon(mark: Mark) {
  match mark {
    :unplayed => <Icon name={icons.minus}/>
    :played => <Icon name={icons.circle}/>
    :won => <Icon name={icons.check}/>
    :ovation => <Icon name={icons.star}/>
  }
}
