// The page's address, which names the booking that's chosen.
import router
import ./occasion { Occasion }
import ./season { booking_numbers }

table ending_of(occasion: Occasion) -> Text {
  :day(_)          => ""
  :booking(number) => "#booking={number}"
}

// An address that names no booking means Friday.
pub fn occasion_at(address: Str) -> Occasion {
  fragment = address.cut('#').1 else ""
  named = booking_numbers.first_where(number => ending_of(:booking(number)) == "#{fragment}")
  if named is some(number) { :booking(number) } else { :day(:friday) }
}

// This takes the place of the present address, so Back doesn't step through every choice.
pub fn show(occasion: Occasion) {
  wanted = "{Window.address().cut('#').0}{ending_of(occasion)}"
  if Href.on_this_site(wanted) is some(href) { router.replace(href) }
}
