test "Saturday's two markers at the Velvet Stage read from left to right" {
  expect marker_place(:velvet, 0, 2) == Vector(31.35, 24.0)
  expect marker_place(:velvet, 1, 2) == Vector(32.65, 24.0)
}

// East and south are right and down, or down and right when the hotel is turned.
test "at every venue, each marker stands clear to the east or south of the one before" {
  (venue, count) = (each(Venue.all), each(2..5))
  for order in 1..count {
    gap = marker_place(venue, order, count) - marker_place(venue, order - 1, count)
    expect min(gap.x, gap.y) == 0.0 and max(gap.x, gap.y) > 1.2
  }
}
