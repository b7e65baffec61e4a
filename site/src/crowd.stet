// All the guests, walking through their programs a tick at a time.
import ./floor { Floor, is_fair_move }
import ./formations
import ./schedule { Session, Ticket, ticks_per_second }
import ./steering { Body, Neighbors }
import ./vector { Vector }
import ./walls { Step, Wall }
import ./wayfinding { Wayfinder }

const tick_seconds = 1.0 / F64(ticks_per_second)

// The share of the way from their velocity to the one they want that people go in a tick.
const agility = 0.2

// `session` is the position in the program of the session that the guest is heading for.
pub data Guest { ticket: Ticket, session: Int, velocity: Vector = Vector {} }

pub type Crowd {
  pub readonly program: List<Session>,
  pub readonly guests: List<Guest>,
  pub readonly floor: Floor,
  pub readonly tick: Int,
  wayfinder: Wayfinder,
}
  claim @floor.inside + @floor.outside == @guests.size
  claim every guest in @guests { follows_own_schedule(@program, guest) }

spec fn follows_own_schedule(program: [Session], guest: Guest) -> Bool {
  0 <= guest.session < program.size and program[guest.session].convention == guest.ticket.convention
}

pub fn Crowd.new(
  take program: List<Session>,
  take walls: List<Wall>,
  coordinator: Vector,
) -> Crowd {
  guests = schedule.guest_list(program)
    .map(ticket => Guest { ticket, session: session_for(program, ticket, 0) })
  places =
    guests.map(guest => formations.spot(program[guest.session], guest.ticket.seat, 0).to_point())
  wayfinder = Wayfinder(walls)
  floor = Floor(walls, places, coordinator.to_point()) catch _ {
    panic("a partition is on someone's spot")
  }

  Crowd { program, guests, floor, tick: 0, wayfinder }
}

fn session_for(program: [Session], ticket: Ticket, tick: Int) -> Int {
  schedule.current_session(program, ticket, tick) else panic("a track has no opening session")
}

pub fn Crowd.place_of(self, guest: Int) -> Vector { Vector.of(@floor.guests[guest]) }

pub fn Crowd.advance(edit self) {
  claim is_fair_move(old @floor, @floor)
  claim @tick == old @tick + 1

  guests = @steered_guests()
  @floor.move_everyone(guests.map(guest => (guest.velocity * tick_seconds).to_step()), Step {})
  @guests = guests
  @tick += 1
}

// The guests, once each has checked the schedule and chosen a velocity.
fn Crowd.steered_guests(self) -> List<Guest> {
  bodies =
    List.filled_by(@guests.size, i => Body { place: @place_of(i), velocity: @guests[i].velocity })
  neighbors = Neighbors(bodies)
  var steered = List<Guest>()
  for i, guest in @guests {
    session = session_for(@program, guest.ticket, @tick)
    wanted = @errand(guest.ticket, @program[session], bodies[i].place)
      + neighbors.jostle(bodies, bodies[i])
    steered.push(Guest { ticket: guest.ticket, session, velocity: eased(guest.velocity, wanted) })
  }

  steered
}

fn Crowd.errand(self, ticket: Ticket, session: Session, place: Vector) -> Vector {
  spot = formations.spot(session, ticket.seat, @tick)

  // Some walk a little faster than others, so a stream bunches and thins.
  briskness = 0.94 + 0.01 * F64(ticket.seat * 5 % 13)
  steering.toward_spot(@wayfinder, place, session.venue, spot) * briskness
}

fn eased(velocity: Vector, wanted: Vector) -> Vector { velocity + (wanted - velocity) * agility }
