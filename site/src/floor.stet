// Where everybody stands. The rest of the game only proposes steps, and this file decides where
// they end, so it alone has to keep the rules about walls and head counts.
import ./walls { Point, Step, Wall, is_clear, walk }

// The ballroom runs the whole depth of the hotel, between these two lines.
pub const ballroom_west = 7_000
pub const ballroom_east = 37_000

pub fn is_in_ballroom(place: Point) -> Bool { ballroom_west <= place.x < ballroom_east }

pub type StartsInWall {}

// `inside` and `outside` are kept as an usher would keep them, by counting people through the
// doors.
pub type Floor {
  pub readonly walls: List<Wall>,
  pub readonly guests: List<Point>,
  pub readonly coordinator: Point,
  pub readonly inside: Int,
  pub readonly outside: Int,
}
  claim @inside + @outside == @guests.size
  claim @inside == @guests.count(is_in_ballroom)
  // Nobody is standing in a wall.
  claim every place in @guests { is_clear(@walls, place, place) }
  claim is_clear(@walls, @coordinator, @coordinator)
  claim every method { is_fair_move(old self, self) }

// The walls stayed, nobody appeared or vanished, and everyone's way was clear.
pub spec fn is_fair_move(before: Floor, after: Floor) -> Bool {
  after.walls == before.walls
    and after.guests.size == before.guests.size
    and is_clear(before.walls, before.coordinator, after.coordinator)
    and every i in 0..before.guests.size {
      is_clear(before.walls, before.guests[i], after.guests[i])
    }
}

pub fn Floor.new(take walls: List<Wall>, take guests: List<Point>, coordinator: Point) -> Floor {
  claim succeeds
    == (is_clear(walls, coordinator, coordinator)
      and every place in guests { is_clear(walls, place, place) })
  claim if succeeds { result.walls == walls and result.guests == guests }
  claim if succeeds { result.coordinator == coordinator }

  if not guests.all(place => is_clear(walls, place, place)) { fail StartsInWall {} }
  if not is_clear(walls, coordinator, coordinator) { fail StartsInWall {} }

  inside = guests.count(is_in_ballroom)
  Floor { inside, outside: guests.size - inside, walls, guests, coordinator }
}

// Has every guest and the coordinator take one step.
pub fn Floor.move_everyone(edit self, steps: [Step], coordinator_step: Step) {
  require steps.size == @guests.size

  // A floor on which nobody moved would keep every other rule.
  claim every i in 0..steps.size { @guests[i] == walk(@walls, (old @guests)[i], steps[i]) }
  claim @coordinator == walk(@walls, old @coordinator, coordinator_step)

  for i, step in steps {
    from = @guests[i]
    to = walk(@walls, from, step)
    entered = door_count(from, to)
    @guests[i] = to
    @inside += entered
    @outside -= entered
  }

  @coordinator = walk(@walls, @coordinator, coordinator_step)
}

fn door_count(from: Point, to: Point) -> Int {
  match (is_in_ballroom(from), is_in_ballroom(to)) {
    (false, true) => 1
    (true, false) => -1
    else => 0
  }
}
