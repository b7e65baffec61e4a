// All the guests, walking through their programs a tick at a time, and the coordinator among them.
import ./badge { Current, Reaction }
import ./floor { Floor, is_fair_move }
import ./formations
import ./hotel { Venue }
import ./riding { Gait }
import ./schedule { Convention, Session, Ticket, is_guest_list, ticks_per_second }
import ./steering { Body, Neighbors, eased }
import ./vector { Vector }
import ./walls { Step, Wall, is_in_sight }
import ./wayfinding { Wayfinder }

const tick_seconds = 1.0 / F64(ticks_per_second)

// A guest allows this many seconds for getting to a session, and counts on only this pace.
const trip_seconds = 16.0
const sure_pace = steering.guest_pace * 0.85

// `session` is the position in the program of the session that the guest is heading for.
pub data Guest { ticket: Ticket, session: Int, velocity: Vector = Vector {} }

// Whether they're between sessions, and not just shuffling about at one.
pub fn Guest.is_hurrying(self) -> Bool { @velocity.length() > steering.guest_pace * 0.6 }

// A crowd keeps no record of her badge. It's shown one afresh at each tick.
pub type Crowd {
  pub readonly program: List<Session>,
  pub readonly guests: List<Guest>,
  pub readonly floor: Floor,
  pub readonly tick: Int,
  pub readonly wayfinder: Wayfinder,
  pub readonly gait: Gait,
}
  claim @floor.inside + @floor.outside == @guests.size
  claim @tick >= 0
  claim is_guest_list(@guests.map(guest => guest.ticket), @program)
  claim every guest in @guests { follows_own_schedule(@program, guest) }
  claim every method {
    is_fair_move(old @floor, @floor) and @program == old @program
  }

spec fn follows_own_schedule(program: [Session], guest: Guest) -> Bool {
  0 <= guest.session < program.size
    and program[guest.session].convention == guest.ticket.convention
    and program[guest.session].track == guest.ticket.track
}

pub fn Crowd.new(
  take program: List<Session>,
  take walls: List<Wall>,
  coordinator: Vector,
) -> Crowd {
  claim result.program == program and result.floor.walls == walls and result.tick == 0
  claim result.floor.coordinator == coordinator.to_point()
  claim every guest in result.guests {
    schedule.current_session(program, guest.ticket, 0) == guest.session
  }

  guests = schedule.guest_list(program)
    .map(ticket => Guest { ticket, session: session_for(program, ticket, 0) })
  places =
    guests.map(guest => formations.spot(program[guest.session], guest.ticket.seat, 0).to_point())
  wayfinder = Wayfinder(walls)
  floor = Floor(walls, places, coordinator.to_point()) catch _ {
    panic("a partition is on someone's spot")
  }

  Crowd { program, guests, floor, tick: 0, wayfinder, gait: Gait.at_rest() }
}

fn session_for(program: [Session], ticket: Ticket, tick: Int) -> Int {
  schedule.current_session(program, ticket, tick) else panic("a track has no opening session")
}

pub fn Crowd.place_of(self, guest: Int) -> Vector { Vector.of(@floor.guests[guest]) }

pub fn Crowd.coordinator(self) -> Vector { Vector.of(@floor.coordinator) }

// The latest session at a venue that any guest is attending or heading for.
pub fn Crowd.session_at(self, venue: Venue) -> read Session? {
  var latest = -1
  for guest in @guests {
    if guest.session > latest and @program[guest.session].venue == venue { latest = guest.session }
  }

  @program.get(latest)
}

fn Crowd.body_of(self, guest: Int) -> Body {
  Body { place: @place_of(guest), velocity: @guests[guest].velocity }
}

// What a guest makes of this badge, if they can read it from where they are.
fn Crowd.reaction_of(self, guest: Int, showing: Convention) -> Reaction? {
  claim (result is none) == (not @can_read_badge(guest))
  claim if result is some(reaction) {
    (reaction == :carry) == (@guests[guest].ticket.convention == showing)
  }

  is_near = @place_of(guest).distance_to(@coordinator()) < badge.reach
  if not is_near or not is_in_sight(@floor.walls, @floor.guests[guest], @floor.coordinator) {
    return none
  }

  badge.reaction(@guests[guest].ticket.convention, showing)
}

spec fn Crowd.can_read_badge(self, guest: Int) -> Bool {
  @place_of(guest).distance_to(@coordinator()) < 2.0
    and is_in_sight(@floor.walls, @floor.guests[guest], @floor.coordinator)
}

// The current that she's in while she shows this badge.
pub fn Crowd.current(self, showing: Convention) -> Current {
  // There's none unless a colleague can read her badge.
  claim result == Current {} or any i in 0..@guests.size {
    @guests[i].ticket.convention == showing and @can_read_badge(i)
  }

  var colleagues = List<Body>()
  for i in 0..@guests.size {
    if @reaction_of(i, showing) == :carry { colleagues.push(@body_of(i)) }
  }

  Current.among(colleagues, @coordinator())
}

pub fn Crowd.advance(edit self, showing: Convention, heading: Vector) {
  claim @tick == old @tick + 1

  // The guest list stays as it is, and the badge has no say in who goes where.
  claim @guests.size == old @guests.size
  claim every i in 0..@guests.size {
    @guests[i].ticket == (old @guests)[i].ticket
      and schedule.current_session(@program, @guests[i].ticket, old @tick) == @guests[i].session
  }

  // A guest learns nothing of the badge but their own reaction to it.
  claim every i, jostle in (old self).jostles() {
    identical(@guests[i], (old self).steered(i, jostle, (old self).reaction_of(i, showing)))
  }

  guests = @steered_guests(showing)
  gait = @gait.next(@current(showing), heading)
  @floor.move_everyone(guests.map(guest => step_at(guest.velocity)), step_at(gait.velocity))
  @guests = guests
  @gait = gait
  @tick += 1
}

// The same change as a value, for claims to compare with.
pub fn Crowd.advanced(self, showing: Convention, heading: Vector) -> Crowd {
  var next = copy self
  next.advance(showing, heading)
  next
}

// The guests, once each has checked the schedule and chosen a velocity.
fn Crowd.steered_guests(self, showing: Convention) -> List<Guest> {
  jostles = @jostles()
  List.filled_by(@guests.size, i => @steered(i, jostles[i], @reaction_of(i, showing)))
}

fn Crowd.jostles(self) -> List<Vector> {
  bodies = List.filled_by(@guests.size, i => @body_of(i))
  neighbors = Neighbors(bodies)
  bodies.map(body => neighbors.jostle(bodies, body))
}

fn Crowd.steered(self, guest: Int, jostle: Vector, reaction: Reaction?) -> Guest {
  (ticket, body) = (@guests[guest].ticket, @body_of(guest))
  session = session_for(@program, ticket, @tick)
  errand = @errand(ticket, @program[session], body.place)
  var nudge = reaction.map(kind => badge.response(body, kind, @coordinator())) else Vector {}
  if nudge != Vector {} and not @program[session].venue.bay_has(body.place) {
    is_late = @is_running_late(ticket, @program[session], body.place)
    nudge = badge.pressing_on(nudge, errand, is_late)
  }

  Guest { ticket, session, velocity: eased(body.velocity, errand + jostle + nudge) }
}

fn Crowd.errand(self, ticket: Ticket, session: Session, place: Vector) -> Vector {
  spot = formations.spot(session, ticket.seat, @tick)

  // Some walk a little faster than others, so a stream bunches and thins.
  briskness = 0.94 + 0.01 * F64(ticket.seat * 5 % 13)
  steering.toward_spot(@wayfinder, place, session.venue, spot) * briskness
}

fn Crowd.is_running_late(self, ticket: Ticket, session: Session, place: Vector) -> Bool {
  seconds_taken = F64(@tick - ticket.departure(session)) * tick_seconds
  seconds_taken + @wayfinder.effort(place, session.venue) / sure_pace > trip_seconds
}

fn step_at(velocity: Vector) -> Step { (velocity * tick_seconds).to_step() }
