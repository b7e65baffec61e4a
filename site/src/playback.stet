// Runs a day in real time. The rules move in whole ticks, so a day goes the same way on any screen,
// and people are drawn partway between their last two places.
import ./between_ticks { is_in_no_wall, place_between }
import ./day { Day, Move }
import ./floor { Floor, is_fair_move }
import ./history { History, rewinds_per_day }
import ./hotel
import ./occasion { Occasion }
import ./schedule { ticks_per_second }
import ./vector { Vector }
import ./walls { Thousandths, partway }

// `before` is where everyone stood a tick ago, and `blend` is how much of the next tick has passed.
pub type Playback {
  pub readonly occasion: Occasion,
  pub readonly history: History,
  before: Floor,
  blend: F64 = 0.0,
}
  claim is_fair_move(@before, @history.day.crowd.floor)
  // What's being played is that occasion's own program, among its own partitions.
  claim is_of(@history.day, @occasion)
  claim every method { @occasion == old @occasion }
  // A history's own claims wouldn't stop a playback from swapping it for another. These do.
  claim every method { @history.follows(old @history) }
  claim every method except [go_back] { @history.rewinds_left == old @history.rewinds_left }
  claim every method except [run, go_back] { @history.has_past_of(old @history) }

pub spec fn is_of(day: Day, occasion: Occasion) -> Bool {
  day.crowd.program == occasion.listing().plan().program
    and day.crowd.floor.walls == hotel.fixed_walls + occasion.listing().plan().partitions
}

// The player's own day, from its start.
pub fn Playback.new(occasion: Occasion) -> Playback {
  claim identical(result.history, History(Day(occasion.listing().plan()), 3))

  day = Day(occasion.listing().plan())
  Playback { occasion, before: day.crowd.floor, history: History(day, rewinds_per_day) }
}

// The demonstration joins a day partway, and never goes back, so it keeps no past.
pub fn Playback.demonstration(occasion: Occasion, take day: Day) -> Playback {
  proved require is_of(day, occasion)
  claim identical(result.history, History(day, 0))

  Playback { occasion, before: day.crowd.floor, history: History(day, 0) }
}

pub fn Playback.day(self) -> read Day { @history.day }

// The player only chooses each move, so can't put the day more than a tick ahead of `before`.
pub fn Playback.run(edit self, seconds: F64, next_move: fn(Day) -> Move) {
  @blend += seconds * F64(ticks_per_second)
  while @blend >= 1.0 {
    @blend -= 1.0
    move = next_move(@history.day)
    @before = @history.day.crowd.floor
    @history.play_tick(move)
  }
}

pub fn Playback.flip_badge(edit self) { @history.flip_badge() }

// Returns false if there's no rewind left.
pub fn Playback.go_back(edit self) -> Bool {
  claim result == (old @history.rewinds_left > 0)
  claim if result { @history.has_gone_back_from(old @history) } else { identical(self, old self) }

  if not @history.go_back() { return false }

  // Nobody is drawn on their way back.
  @before = @history.day.crowd.floor
  true
}

pub fn Playback.seconds(self) -> F64 {
  (F64(@history.day.crowd.tick) + @blend) / F64(ticks_per_second)
}

pub fn Playback.guest(self, index: Int) -> Vector {
  claim result
    == Vector.of(partway(@before.guests[index], @history.day.crowd.floor.guests[index], @share()))
  claim is_in_no_wall(@history.day.crowd.floor.walls, result)

  place_between(
    @before.walls,
    @before.guests[index],
    @history.day.crowd.floor.guests[index],
    @share(),
  )
}

pub fn Playback.coordinator(self) -> Vector {
  claim result
    == Vector.of(partway(@before.coordinator, @history.day.crowd.floor.coordinator, @share()))
  claim is_in_no_wall(@history.day.crowd.floor.walls, result)

  place_between(@before.walls, @before.coordinator, @history.day.crowd.floor.coordinator, @share())
}

fn Playback.share(self) -> Thousandths { (@blend * 1000.0).to_int_clamped(0, 1000) }
