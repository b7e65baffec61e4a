// Runs a day in real time. The rules move in whole ticks, so a day goes the same way on any screen,
// and people are drawn partway between their last two places.
import ./between_ticks { is_in_no_wall, place_between }
import ./day { Day, Move, Snapshot }
import ./floor { Floor, is_fair_move }
import ./hotel
import ./occasion { Occasion }
import ./schedule { ticks_per_second }
import ./vector { Vector }
import ./walls { Thousandths, partway }

const rewinds_per_day = 3
const rewind_ticks = 5 * ticks_per_second

// `blend` is how much of a tick has passed since the last one. `recent` has the day as each of its
// latest ticks left it, as far back as the rewinds that are left could go. They stop at `earliest`,
// the tick at which the latest microphone was settled, or else the playback's first.
pub type Playback {
  pub readonly occasion: Occasion,
  pub readonly day: Day,
  before: Floor,
  blend: F64 = 0.0,
  pub readonly rewinds_left: Int,
  recent: List<Snapshot>,
  earliest: ProofOnly<Int>,
}
  claim is_fair_move(@before, @day.crowd.floor)
  // What's being played is that occasion's own program, among its own partitions.
  claim is_of(@day, @occasion)
  claim every method { @occasion == old @occasion }
  // A verdict never changes. So once the day is over, and its score is saved, none is added either.
  claim every method {
    @day.outcomes.size >= old @day.outcomes.size
      and @day.outcomes[..old @day.outcomes.size] == old @day.outcomes
  }
  claim every method {
    if (old @day).is_over() { @day.outcomes == old @day.outcomes }
  }
  // Nobody goes back more than three times: the clock can't go back without using one up.
  claim 0 <= @rewinds_left <= 3
  claim every method {
    if @day.crowd.tick < old @day.crowd.tick { @rewinds_left < old @rewinds_left }
  }
  claim every method except [go_back] { @rewinds_left == old @rewinds_left }
  // What's kept is this day's own past, a tick at a time and in order.
  claim every method except [run, play_tick, go_back] { identical(@recent, old @recent) }
  claim every method except [run, play_tick] { @earliest == old @earliest }
  claim 0 <= @earliest <= @day.crowd.tick
  claim @recent.size == min(@day.crowd.tick - @earliest, @rewinds_left * rewind_ticks) + 1
  claim every i, snapshot in @recent {
    snapshot.whole.crowd.tick == @day.crowd.tick - (@recent.size - 1 - i)
      and snapshot.whole.leads_to(@day)
  }
  claim every later in 0..@recent.size {
    every earlier in 0..later { @recent[earlier].whole.leads_to(@recent[later].whole) }
  }

pub spec fn is_of(day: Day, occasion: Occasion) -> Bool {
  day.crowd.program == occasion.listing().plan().program
    and day.crowd.floor.walls == hotel.fixed_walls + occasion.listing().plan().partitions
}

pub fn Playback.new(occasion: Occasion, take day: Day) -> Playback {
  proved require is_of(day, occasion)
  claim if day.crowd.tick == 0 { result.rewinds_left == 3 }
  claim identical(result.day, day) and identical(result.recent[0].whole, day)
  claim result.earliest == day.crowd.tick

  // The demonstration joins a day partway, so it has no past to go back to.
  rewinds_left = if day.crowd.tick == 0 { rewinds_per_day } else { 0 }
  Playback {
    occasion,
    before: day.crowd.floor,
    rewinds_left,
    recent: [day.snapshot()],
    earliest: proof_only(day.crowd.tick),
    day,
  }
}

// The player only chooses each move, so can't put the day more than a tick ahead of `before`.
pub fn Playback.run(edit self, seconds: F64, next_move: fn(Day) -> Move) {
  @blend += seconds * F64(ticks_per_second)
  while @blend >= 1.0 {
    @blend -= 1.0
    @play_tick(next_move(@day))
  }
}

fn Playback.play_tick(edit self, move: Move) {
  claim identical(@day.crowd, (old @day.crowd).advanced(@day.showing, move.heading))
  claim @earliest
    == if @day.outcomes == old @day.outcomes { old @earliest } else { @day.crowd.tick }

  // What's kept for this tick is the day itself, and what's kept for the others stays as it was.
  claim identical(@kept_at(@day.crowd.tick), @day)
  claim every tick in @day.crowd.tick + 1 - @recent.size..@day.crowd.tick {
    identical(@kept_at(tick), (old self).kept_at(tick))
  }

  settled_before = @day.outcomes.size
  @before = @day.crowd.floor
  move.make(edit @day)
  if @day.outcomes.size > settled_before {
    @recent.clear()
    @earliest = proof_only(@day.crowd.tick)
  }

  @recent.push(@day.snapshot())
  if @recent.size > @rewinds_left * rewind_ticks + 1 { _ = @recent.remove(0) }
}

// Returns false if there's no rewind left.
pub fn Playback.go_back(edit self) -> Bool {
  claim result == (old @rewinds_left > 0)
  claim if not result { identical(self, old self) }
  claim if result {
    @rewinds_left == old @rewinds_left - 1
      and @day.crowd.tick == max(old @day.crowd.tick - 5 * ticks_per_second, @earliest)
      and identical(@day, (old self).kept_at(@day.crowd.tick))
      and identical(@recent[..], (old @recent)[..@recent.size])
  }

  if @rewinds_left == 0 { return false }
  @rewinds_left -= 1
  @recent.truncate(max(@recent.size - rewind_ticks, 1))
  @day.return_to(@recent[@recent.size - 1])
  @before = @day.crowd.floor
  true
}

spec fn Playback.kept_at(self, tick: Int) -> Day {
  @recent[@recent.size - 1 - (@day.crowd.tick - tick)].whole
}

pub fn Playback.flip_badge(edit self) { @day.flip_badge() }

pub fn Playback.seconds(self) -> F64 { (F64(@day.crowd.tick) + @blend) / F64(ticks_per_second) }

pub fn Playback.guest(self, index: Int) -> Vector {
  claim result
    == Vector.of(partway(@before.guests[index], @day.crowd.floor.guests[index], @share()))
  claim is_in_no_wall(@day.crowd.floor.walls, result)

  place_between(@before.walls, @before.guests[index], @day.crowd.floor.guests[index], @share())
}

pub fn Playback.coordinator(self) -> Vector {
  claim result == Vector.of(partway(@before.coordinator, @day.crowd.floor.coordinator, @share()))
  claim is_in_no_wall(@day.crowd.floor.walls, result)

  place_between(@before.walls, @before.coordinator, @day.crowd.floor.coordinator, @share())
}

fn Playback.share(self) -> Thousandths { (@blend * 1000.0).to_int_clamped(0, 1000) }
