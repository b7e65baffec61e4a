// A day in play, with as much of its past as the player can still go back to.
import ./day { Day, Move, Snapshot }
import ./floor { is_fair_move }
import ./schedule { ticks_per_second }

pub const rewinds_per_day = 3
const rewind_ticks = 5 * ticks_per_second

// `recent` has the day as each of its latest ticks left it, as far back as the rewinds that are
// left could go. They stop at `earliest`, the tick at which the latest microphone was settled, or
// else the history's first.
pub type History {
  pub readonly day: Day,
  pub readonly rewinds_left: Int,
  recent: List<Snapshot>,
  earliest: ProofOnly<Int>,
}
  claim every method { @follows(old self) }
  claim 0 <= @rewinds_left <= 3
  claim every method except [go_back] { @rewinds_left == old @rewinds_left }
  // What's kept is this day's own past, a tick at a time and in order.
  claim every method except [play_tick, go_back] { @has_past_of(old self) }
  claim 0 <= @earliest <= @day.crowd.tick
  claim @recent.size == min(@day.crowd.tick - @earliest, @rewinds_left * rewind_ticks) + 1
  claim every i, snapshot in @recent {
    snapshot.whole.crowd.tick == @day.crowd.tick - (@recent.size - 1 - i)
      and snapshot.whole.leads_to(@day)
  }
  claim every later in 0..@recent.size {
    every earlier in 0..later { @recent[earlier].whole.leads_to(@recent[later].whole) }
  }

// What holds between a history and any earlier state of it, whatever the player has done.
pub spec fn History.follows(self, earlier: History) -> Bool {
  // A verdict never changes. So once the day is over, and its score is saved, none is added either.
  verdicts = earlier.day.outcomes
  keeps_verdicts = @day.outcomes.size >= verdicts.size
    and @day.outcomes[..verdicts.size] == verdicts
    and (not earlier.day.is_over() or @day.outcomes == verdicts)

  // Nobody goes back more than three times: the clock can't go back without using one up.
  pays_to_go_back =
    @day.crowd.tick >= earlier.day.crowd.tick or @rewinds_left < earlier.rewinds_left
  keeps_verdicts and pays_to_go_back
}

pub spec fn History.has_past_of(self, other: History) -> Bool {
  identical(@recent, other.recent) and @earliest == other.earliest
}

pub fn History.new(take day: Day, rewinds: Int) -> History {
  proved require 0 <= rewinds <= rewinds_per_day
  claim identical(result.day, day) and identical(result.recent[0].whole, day)
  claim result.earliest == day.crowd.tick and result.rewinds_left == rewinds

  History {
    rewinds_left: rewinds,
    recent: [day.snapshot()],
    earliest: proof_only(day.crowd.tick),
    day,
  }
}

pub fn History.flip_badge(edit self) { @day.flip_badge() }

pub fn History.play_tick(edit self, move: Move) {
  claim identical(@day.crowd, (old @day.crowd).advanced(@day.showing, move.heading))
  claim is_fair_move(old @day.crowd.floor, @day.crowd.floor)
  claim @earliest
    == if @day.outcomes == old @day.outcomes { old @earliest } else { @day.crowd.tick }

  // What's kept for this tick is the day itself, and what's kept for the others stays as it was.
  claim identical(@kept_at(@day.crowd.tick), @day)
  claim every tick in @day.crowd.tick + 1 - @recent.size..@day.crowd.tick {
    identical(@kept_at(tick), (old self).kept_at(tick))
  }

  settled_before = @day.outcomes.size
  move.make(edit @day)
  if @day.outcomes.size > settled_before {
    @recent.clear()
    @earliest = proof_only(@day.crowd.tick)
  }

  @recent.push(@day.snapshot())
  if @recent.size > @rewinds_left * rewind_ticks + 1 { _ = @recent.remove(0) }
}

// Returns false if there's no rewind left.
pub fn History.go_back(edit self) -> Bool {
  claim result == (old @rewinds_left > 0)
  claim if result { @has_gone_back_from(old self) } else { identical(self, old self) }

  if @rewinds_left == 0 { return false }
  @rewinds_left -= 1
  @recent.truncate(max(@recent.size - rewind_ticks, 1))
  @day.return_to(@recent[@recent.size - 1])
  true
}

// For one use, the day is just as it was five seconds before, or at `earliest` if that's later.
pub spec fn History.has_gone_back_from(self, before: History) -> Bool {
  @rewinds_left == before.rewinds_left - 1
    and @earliest == before.earliest
    and @day.crowd.tick == max(before.day.crowd.tick - 5 * ticks_per_second, @earliest)
    and identical(@day, before.kept_at(@day.crowd.tick))
    and identical(@recent[..], before.recent[..@recent.size])
}

spec fn History.kept_at(self, tick: Int) -> Day {
  @recent[@recent.size - 1 - (@day.crowd.tick - tick)].whole
}
