import ./understudy
import ./weekend { Weekday }

fn after_two_seconds(frames_per_second: Int) -> Day {
  var playback = Playback(:day(:friday))
  for _ in 0..2 * frames_per_second {
    playback.run(1.0 / F64(frames_per_second), understudy.next_move)
  }

  playback.day()
}

test "a day goes the same way on a slow screen and a fast one" {
  slow = after_two_seconds(8)
  expect slow.crowd.tick == 60 and slow == after_two_seconds(128)
}

test "people are drawn as far through their last step as the clock is through a tick" {
  var start = Day(Weekday.friday.listing.plan())
  for _ in 0..120 { understudy.play_tick(edit start) }
  var earlier = copy start
  for _ in 0..2 { understudy.play_tick(edit earlier) }
  var later = copy earlier
  understudy.play_tick(edit later)

  // An eighth of a second is three ticks and three quarters.
  var playback = Playback.demonstration(:day(:friday), start)
  playback.run(0.125, understudy.next_move)
  expect playback.day() == later and playback.seconds() == 4.125
  for i in 0..320 {
    place = earlier.crowd.place_of(i) * 0.25 + later.crowd.place_of(i) * 0.75
    expect playback.guest(i).distance_to(place) < 0.0015
  }

  hers = earlier.crowd.coordinator() * 0.25 + later.crowd.coordinator() * 0.75
  expect playback.coordinator().distance_to(hers) < 0.0015

  // Both she and the first guest are on the move, so a wrong share would show.
  expect hers.distance_to(later.crowd.coordinator()) > 0.01
  expect playback.guest(0).distance_to(later.crowd.place_of(0)) > 0.01
}
