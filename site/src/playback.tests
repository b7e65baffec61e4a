import ./understudy
import ./weekend { Weekday }

fn after_two_seconds(frames_per_second: Int) -> Day {
  var playback = Playback(Day(Weekday.friday.plan()))
  for _ in 0..2 * frames_per_second {
    playback.run(1.0 / F64(frames_per_second), understudy.play_tick)
  }

  playback.day
}

test "a day goes the same way on a slow screen and a fast one" {
  slow = after_two_seconds(8)
  expect slow.crowd.tick == 60 and slow == after_two_seconds(128)
}
