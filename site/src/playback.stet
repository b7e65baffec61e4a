// Runs a day in real time. The rules move in whole ticks, so a day goes the same way on any screen,
// and people are drawn partway between their last two places.
import ./day { Day }
import ./floor { Floor }
import ./schedule { ticks_per_second }
import ./vector { Vector }
import ./walls { Point }

// `blend` is how much of a tick has passed since the last one.
pub type Playback { pub readonly day: Day, before: Floor, blend: F64 = 0.0 }

pub fn Playback.new(take day: Day) -> Playback { Playback { before: day.crowd.floor, day } }

pub fn Playback.run(edit self, seconds: F64, play_tick: fn(edit Day)) {
  @blend += seconds * F64(ticks_per_second)
  while @blend >= 1.0 {
    @blend -= 1.0
    @before = @day.crowd.floor
    play_tick(edit @day)
  }
}

pub fn Playback.flip_badge(edit self) { @day.flip_badge() }

pub fn Playback.seconds(self) -> F64 { (F64(@day.crowd.tick) + @blend) / F64(ticks_per_second) }

pub fn Playback.guest(self, index: Int) -> Vector {
  @between(@before.guests[index], @day.crowd.floor.guests[index])
}

pub fn Playback.coordinator(self) -> Vector {
  @between(@before.coordinator, @day.crowd.floor.coordinator)
}

fn Playback.between(self, from: Point, to: Point) -> Vector {
  Vector.of(from) + (Vector.of(to) - Vector.of(from)) * @blend
}
