test "Saturday's two markers at the Velvet Stage read from left to right" {
  expect marker_place(:velvet, 0, 2) == Vector(31.35, 24.0)
  expect marker_place(:velvet, 1, 2) == Vector(32.65, 24.0)
}
