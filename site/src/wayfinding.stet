// Which way to walk to each venue, from anywhere in the hotel.
import ./hotel { Venue }
import ./vector { Vector, meters }
import ./walls { Wall }

const cell_size = 0.5
const columns = 88
const rows = 52
const unreachable = 1.0e6

// For each venue, how much walking is left from the middle of each cell of a grid.
pub type Wayfinder { efforts: List<List<F64>> }

pub fn Wayfinder.new(walls: [Wall]) -> Wayfinder {
  costs = List.filled_by(columns * rows, cell => cost_to_cross(walls, middle_of(cell)))
  Wayfinder { efforts: Venue.all.map(venue => efforts_to(cell_at(venue.microphone()), costs)) }
}

// Roughly how many meters there are to go.
pub fn Wayfinder.effort(self, from: Vector, venue: Venue) -> F64 {
  efforts = @efforts[Int(venue)]
  efforts[open_cell_at(efforts, from)]
}

// The direction to set off in, with a length of one.
pub fn Wayfinder.heading(self, from: Vector, venue: Venue) -> Vector {
  if venue.bay_has(from) { return (venue.microphone() - from).with_length(1.0) }

  efforts = @efforts[Int(venue)]
  cell = open_cell_at(efforts, from)
  Vector(slope(efforts, cell, 1), slope(efforts, cell, columns)).with_length(1.0)
}

// How steeply the effort falls along one axis. Only the better neighbor counts, so that someone
// who faces the very middle of a partition still picks a side.
fn slope(efforts: [F64], cell: Int, stride: Int) -> F64 {
  (before, here, after) = (efforts[cell - stride], efforts[cell], efforts[cell + stride])
  if before < after { min(before - here, 0.0) } else { max(here - after, 0.0) }
}

// Someone who's up against a wall may be in a cell that it closes, so they go by the nearest open
// one.
fn open_cell_at(efforts: [F64], place: Vector) -> Int {
  cell = cell_at(place)
  if efforts[cell] < unreachable { return cell }

  around =
    List.filled_by(9, i => cell_at(place + Vector(F64(i % 3 - 1), F64(i / 3 - 1)) * cell_size))
  open = around.filter(other => efforts[other] < unreachable)

  // None is open if the venue is walled off.
  open.min_by(other => middle_of(other).distance_to(place)) else cell
}

fn cell_at(place: Vector) -> Int {
  column = (place.x / cell_size).floor().to_int_clamped(1, columns - 2)
  row = (place.y / cell_size).floor().to_int_clamped(1, rows - 2)
  row * columns + column
}

fn middle_of(cell: Int) -> Vector {
  Vector(F64(cell % columns) + 0.5, F64(cell / columns) + 0.5) * cell_size
}

// Floor near a wall costs more, so that streams swing wide round corners.
fn cost_to_cross(walls: [Wall], place: Vector) -> F64 {
  room = walls.map(wall => distance_from(wall, place)).min() else hotel.width
  if room < 0.15 { unreachable } else { cell_size * (1.0 + 2.0 * max(1.4 - room, 0.0)) }
}

fn distance_from(wall: Wall, place: Vector) -> F64 {
  x = place.x.clamp(meters(wall.left), meters(wall.right))
  y = place.y.clamp(meters(wall.top), meters(wall.bottom))
  place.distance_to(Vector(x, y))
}

// This is the fast sweeping method. Unlike a search from cell to cell, it gives paths at any angle.
fn efforts_to(goal: Int, costs: [F64]) -> List<F64> {
  var efforts = List.filled(costs.size, unreachable)
  efforts[goal] = 0.0
  loop {
    var gain = 0.0
    for corner in 0..4 { gain += sweep(edit efforts, costs, corner) }
    if gain < 1.0 { return efforts }
  }
}

// Improves every cell in turn, starting from one corner, and returns the total improvement.
fn sweep(edit efforts: List<F64>, costs: [F64], corner: Int) -> F64 {
  var gain = 0.0
  for down in 1..rows - 1 {
    row = if corner < 2 { down } else { rows - 1 - down }
    for across in 1..columns - 1 {
      cell = row * columns + (if corner % 2 == 0 { across } else { columns - 1 - across })
      by_row = min(efforts[cell - 1], efforts[cell + 1])
      by_column = min(efforts[cell - columns], efforts[cell + columns])
      effort = min(efforts[cell], effort_between(by_row, by_column, costs[cell]))
      gain += efforts[cell] - effort
      efforts[cell] = effort
    }
  }

  gain
}

fn effort_between(a: F64, b: F64, cost: F64) -> F64 {
  gap = (a - b).abs()
  if gap >= cost {
    min(a, b) + cost
  } else {
    (a + b + (2.0 * cost * cost - gap * gap).sqrt()) / 2.0
  }
}
