// One day's play: the crowd, the badge that's showing, and the microphones to reach.
import ./badge { Footing }
import ./crowd { Crowd }
import ./floor { is_fair_move }
import ./hotel { Venue }
import ./journal { Journal, Span }
import ./schedule { Convention, Session, ticks_per_second }
import ./vector { Vector }
import ./walls { Wall }

// She can switch a microphone on from this many meters away.
pub const arms_reach = 1.1

// `program` is in order of starting time, and `start` is where the coordinator begins.
pub data Plan { program: List<Session>, partitions: List<Wall>, start: Vector }

pub fn Plan.talks(self) -> List<Session> { @program.filter(session => session.activity == :talk) }

pub type Outcome = reached(spare_ticks: Int) | missed

pub fn Outcome.spare_ticks(self) -> Int {
  if self is :reached(ticks) { ticks } else { 0 }
}

// `outcomes` has one entry for each talk that's been settled, in the same order as `talks`.
pub type Day {
  pub readonly crowd: Crowd,
  pub readonly showing: Convention,
  pub readonly talks: List<Session>,
  pub readonly outcomes: List<Outcome> = [],
  pub readonly journal: Journal,
}
  claim @outcomes.size <= @talks.size
  claim @talks == @crowd.program.filter(session => session.activity == :talk)
  // No talk is missed before it starts, and spare time is counted from a tick that's been played.
  claim every i, outcome in @outcomes {
    match outcome {
      :reached(spare) => spare > 0 and 0 < @talks[i].start_tick() - spare <= @crowd.tick
      :missed => @talks[i].start_tick() <= @crowd.tick
    }
  }
  // The journal has this day's walls, and her route up to this tick.
  claim @journal.walls == @crowd.floor.walls and @journal.is_up_to(@crowd.tick)
  claim identical(@journal.route[@crowd.tick].place, Vector.of(@crowd.floor.coordinator))
  claim every method { @talks == old @talks }
  // What's settled stays settled.
  claim every method {
    @outcomes.size >= old @outcomes.size and @outcomes[..old @outcomes.size] == old @outcomes
  }
  claim every method except [advance] { @outcomes == old @outcomes }
  // Nobody jumps, unless the day goes back.
  claim every method except [return_to] { is_fair_move(old @crowd.floor, @crowd.floor) }

pub fn Day.new(plan: Plan) -> Day {
  claim result.crowd.program == plan.program
  claim result.crowd.floor.walls == hotel.fixed_walls + plan.partitions
  claim result.crowd.tick == 0 and result.outcomes.is_empty()

  opening = Crowd(plan.program, hotel.fixed_walls + plan.partitions, plan.start)
  showing = Convention.beekeepers
  Day { journal: Journal(opening, showing), crowd: opening, showing, talks: plan.talks() }
}

// The talk whose microphone she needs now.
pub fn Day.next_talk(self) -> read Session? { @talks.get(@outcomes.size) }
pub fn Day.is_over(self) -> Bool { @outcomes.size == @talks.size }

// The countdown to the next talk, rounded up.
pub fn Day.seconds_left(self) -> Int {
  talk = @next_talk() else return 0
  (talk.start_tick() - @crowd.tick).ceil_div(ticks_per_second)
}

pub fn Day.footing(self) -> Footing {
  talk = @next_talk() else return :walking
  @crowd.current(@showing).footing(@crowd.wayfinder.heading(@crowd.coordinator(), talk.venue))
}

pub data Settled { venue: Venue, outcome: Outcome, tick: Int }

// Where and when a microphone was reached or missed.
pub fn Day.settled(self, index: Int) -> Settled {
  (talk, outcome) = (@talks[index], @outcomes[index])
  Settled { venue: talk.venue, outcome, tick: talk.start_tick() - outcome.spare_ticks() }
}

pub fn Day.latest(self) -> Settled? {
  if @outcomes.is_empty() { none } else { @settled(@outcomes.size - 1) }
}

// The time that she spent on her way to one microphone, or with no `leg`, to all of them.
pub fn Day.span_of(self, leg: Int?) -> Span {
  index = leg else return Span { first: 0, last: @latest()?.tick else 0 }
  Span { first: if index == 0 { 0 } else { @settled(index - 1).tick }, last: @settled(index).tick }
}

pub fn Day.flip_badge(edit self) {
  claim @showing != old @showing

  // The crowd isn't told, so it can't remember a badge that she's no longer showing.
  claim identical(@crowd, old @crowd)

  @showing = @showing.other()
}

pub fn Day.advance(edit self, heading: Vector) {
  claim @showing == old @showing

  // All that the crowd learns from the day is the badge that's showing now.
  claim identical(@crowd, (old @crowd).advanced(@showing, heading))

  // Only the first unsettled talk is judged, by where this tick has left her.
  claim if @talks.get(old @outcomes.size) is some(due) {
    @outcomes.get(old @outcomes.size)
      == judge(due.start_tick(), @crowd.tick, is_at(@crowd, due.venue))
  }

  claim @outcomes.size <= old @outcomes.size + 1

  claim identical(@journal.route[..@crowd.tick], old @journal.route[..])
  claim @journal.route[@crowd.tick].showing == @showing

  @crowd.advance(@showing, heading)
  @journal.note(@crowd, @showing)

  talk = @next_talk() else return
  is_there = @crowd.coordinator().distance_to(talk.venue.microphone()) <= arms_reach
  if judge(talk.start_tick(), @crowd.tick, is_there) is some(outcome) { @outcomes.push(outcome) }
}

// Enough of a day to return to it, until another microphone is settled. The journal only grows, so
// it can be cut back, and only the proofs keep the whole.
pub type Snapshot { crowd: Crowd, showing: Convention, pub readonly whole: ProofOnly<Day> }
  claim identical(@crowd, @whole.crowd) and @showing == @whole.showing

pub fn Day.snapshot(self) -> Snapshot {
  claim identical(result.whole, self)

  Snapshot { crowd: @crowd, showing: @showing, whole: proof_only(self) }
}

// The later day has the same program and the same verdicts, and has only added to the journal.
pub spec fn Day.leads_to(self, later: Day) -> Bool {
  @crowd.program == later.crowd.program
    and @outcomes == later.outcomes
    and @journal.leads_to(later.journal)
}

pub fn Day.return_to(edit self, earlier: Snapshot) {
  proved require earlier.whole.leads_to(self)
  claim identical(self, earlier.whole)

  @crowd = earlier.crowd
  @showing = earlier.showing
  @journal.cut_back_to(@crowd.tick)
}

// All that a player can do in one tick.
pub data Move { flips: Bool = false, heading: Vector }

pub fn Move.make(self, edit day: Day) {
  if @flips { day.flip_badge() }
  day.advance(@heading)
}

spec fn is_at(crowd: Crowd, venue: Venue) -> Bool {
  Vector.of(crowd.floor.coordinator).distance_to(venue.microphone()) <= 1.1
}

fn judge(start_tick: Int, tick: Int, is_there: Bool) -> Outcome? {
  claim (result is some(:reached(_))) == (is_there and tick < start_tick)
  claim (result is some(:missed)) == (tick >= start_tick)
  claim if result is some(:reached(spare)) { spare > 0 and tick + spare == start_tick }

  if tick >= start_tick { :missed } else if is_there { :reached(start_tick - tick) } else { none }
}
