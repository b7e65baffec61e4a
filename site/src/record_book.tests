import json

test "a booking's score goes beside those that the three days' page saved" {
  var records = json.decode<Records>(`{"by_day":{"friday":{"reached":6,"spare_ticks":45}}}`)
  records.enter(:booking(1), Score { reached: 5, spare_ticks: 90 })
  expect records.best(:day(:friday)) == Score { reached: 6, spare_ticks: 45 }
  expect records.best(:booking(1)) == Score { reached: 5, spare_ticks: 90 }
  expect records.best(:booking(10)) is none and records.best(:booking(11)) is none
}
