// Runs a day in real time. The rules move in whole ticks, so a day goes the same way on any screen,
// and people are drawn partway between their last two places.
import ./day { Day, Move }
import ./floor { Floor, is_fair_move }
import ./hotel
import ./occasion { Occasion }
import ./schedule { ticks_per_second }
import ./vector { Vector, meters }
import ./walls { Point, Thousandths, Wall, is_clear, partway }

// `blend` is how much of a tick has passed since the last one.
pub type Playback {
  pub readonly occasion: Occasion,
  pub readonly day: Day,
  before: Floor,
  blend: F64 = 0.0,
}
  claim is_fair_move(@before, @day.crowd.floor)
  // What's being played is that occasion's own program, among its own partitions.
  claim is_of(@day, @occasion)
  claim every method { @occasion == old @occasion }

pub spec fn is_of(day: Day, occasion: Occasion) -> Bool {
  day.crowd.program == occasion.plan().program
    and day.crowd.floor.walls == hotel.fixed_walls + occasion.plan().partitions
}

pub fn Playback.new(occasion: Occasion, take day: Day) -> Playback {
  proved require is_of(day, occasion)

  Playback { occasion, before: day.crowd.floor, day }
}

// The player only chooses each move, so can't put the day more than a tick ahead of `before`.
pub fn Playback.run(edit self, seconds: F64, next_move: fn(Day) -> Move) {
  @blend += seconds * F64(ticks_per_second)
  while @blend >= 1.0 {
    @blend -= 1.0
    move = next_move(@day)
    @before = @day.crowd.floor
    move.make(edit @day)
  }
}

pub fn Playback.flip_badge(edit self) { @day.flip_badge() }

pub fn Playback.seconds(self) -> F64 { (F64(@day.crowd.tick) + @blend) / F64(ticks_per_second) }

pub fn Playback.guest(self, index: Int) -> Vector {
  claim result
    == Vector.of(partway(@before.guests[index], @day.crowd.floor.guests[index], @share()))
  claim is_in_no_wall(@day.crowd.floor.walls, result)

  @between(@before.guests[index], @day.crowd.floor.guests[index])
}

pub fn Playback.coordinator(self) -> Vector {
  claim result == Vector.of(partway(@before.coordinator, @day.crowd.floor.coordinator, @share()))
  claim is_in_no_wall(@day.crowd.floor.walls, result)

  @between(@before.coordinator, @day.crowd.floor.coordinator)
}

fn Playback.share(self) -> Thousandths { (@blend * 1000.0).to_int_clamped(0, 1000) }

fn Playback.between(self, from: Point, to: Point) -> Vector {
  claim if is_clear(@before.walls, from, to) { is_in_no_wall(@before.walls, result) }

  place = partway(from, to, @share())
  prove every wall in @before.walls {
    keeps_order(place.x, wall.left)
      and keeps_order(place.x, wall.right)
      and keeps_order(place.y, wall.top)
      and keeps_order(place.y, wall.bottom)
  } by {
    meters_keep_order(place.x, wall.left)
    meters_keep_order(place.x, wall.right)
    meters_keep_order(place.y, wall.top)
    meters_keep_order(place.y, wall.bottom)
  }

  Vector.of(place)
}

// This is in meters, as the painter has it.
spec fn is_in_no_wall(walls: [Wall], place: Vector) -> Bool {
  every wall in walls {
    place.x < meters(wall.left)
      or place.x > meters(wall.right)
      or place.y < meters(wall.top)
      or place.y > meters(wall.bottom)
  }
}

// Rounding to meters can't carry a place over a wall's edge.
spec fn keeps_order(at: Int, edge: i32) -> Bool {
  (at >= edge or meters(at) < meters(edge)) and (at <= edge or meters(at) > meters(edge))
}

proof fn meters_keep_order(at: Int, edge: i32) { claim keeps_order(at, edge) }
