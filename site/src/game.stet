// The state of the game, and the clock that drives it.
import ./day { Day }
import ./playback { Playback }
import ./understudy
import ./weekend { Weekday }

pub var weekday = Weekday.friday
pub var scene = Playback(Day(Weekday.friday.plan()))

task keep_time {
  var last_frame = await Window.next_frame()
  loop {
    now = await Window.next_frame()

    // A machine that stalls slows the game down, and doesn't skip ahead.
    @scene.run(min(now - last_frame, 250.0) / 1000.0, understudy.play_tick)
    last_frame = now
  }
}
