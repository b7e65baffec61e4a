// Walls, and how far a person can step among them. Everything here is in whole millimeters, so no
// rounding can let anyone slip through.

// Nobody's center comes this close to a wall.
pub const shoulder = 180
pub const closest_approach = shoulder + 1

pub data Point { x: Int, y: Int }
pub data Step { x: Int = 0, y: Int = 0 }

// One of the hotel's own walls, or a movable partition. With two edges swapped it would still be
// painted, but would stop nobody.
pub data Wall { left: i32, top: i32, right: i32, bottom: i32 } where left < right and top < bottom

// Whether a straight walk stays wholly on one side of the wall.
fn Wall.is_missed_by(self, from: Point, to: Point) -> Bool {
  max(from.x, to.x) < Int(@left) - shoulder
    or min(from.x, to.x) > Int(@right) + shoulder
    or max(from.y, to.y) < Int(@top) - shoulder
    or min(from.y, to.y) > Int(@bottom) + shoulder
}

pub fn is_clear(walls: [Wall], from: Point, to: Point) -> Bool {
  walls.all(wall => wall.is_missed_by(from, to))
}

// The lines that run `margin` outside the wall's faces.
pub fn Wall.x_edges(self, margin: Int) -> List<Int> { [@left - margin, @right + margin] }
pub fn Wall.y_edges(self, margin: Int) -> List<Int> { [@top - margin, @bottom + margin] }

// Whether the wall, and a margin all round it, is on one side of the line through two places.
fn Wall.is_beside(self, from: Point, to: Point, margin: Int = 0) -> Bool {
  (left, right) = (@left - margin, @right + margin)
  (top, bottom) = (@top - margin, @bottom + margin)
  sides = [
    side_of(from, to, left, top), side_of(from, to, right, top),
    side_of(from, to, left, bottom), side_of(from, to, right, bottom),
  ]
  sides.all(side => side > 0) or sides.all(side => side < 0)
}

fn side_of(from: Point, to: Point, x: Int, y: Int) -> Int {
  (to.x - from.x) * (y - from.y) - (to.y - from.y) * (x - from.x)
}

// Whether a line can be drawn between two places. Unlike a person, it may shave a corner.
pub fn is_in_sight(walls: [Wall], from: Point, to: Point) -> Bool {
  walls.all(wall => wall.is_missed_by(from, to) or wall.is_beside(from, to))
}

// Whether there's room to walk the straight line between two places. That takes many steps, so it
// may slant past a wall that `is_clear` wouldn't let a single step pass. It has to clear each
// corner by a whole millimeter, or a step that's rounded could catch there for good.
pub fn is_open(walls: [Wall], from: Point, to: Point) -> Bool {
  walls.all(
    wall => wall.is_missed_by(from, to) or wall.is_beside(from, to, margin: closest_approach)
  )
}

// Where a step ends. Someone who meets a wall slides along it, and in a corner they stay put.
pub fn walk(walls: [Wall], from: Point, step: Step) -> Point {
  claim result == from or is_clear(walls, from, result)
  claim result.x == from.x or result.x == from.x + step.x
  claim result.y == from.y or result.y == from.y + step.y
  claim if is_clear(walls, from, from.after(step)) { result == from.after(step) }

  goal = from.after(step)
  if is_clear(walls, from, goal) { return goal }

  across = Point { x: goal.x, y: from.y }
  if step.x != 0 and is_clear(walls, from, across) { return across }

  down = Point { x: from.x, y: goal.y }
  if is_clear(walls, from, down) { down } else { from }
}

pub fn Point.after(self, step: Step) -> Point { Point { x: @x + step.x, y: @y + step.y } }

pub type Thousandths = Int where 0 <= it <= 1000

// The place that's some of the way along a walk, to within a millimeter.
pub fn partway(from: Point, to: Point, share: Thousandths) -> Point {
  claim -1000 < result.x * 1000 - (from.x * (1000 - share) + to.x * share) < 1000
  claim -1000 < result.y * 1000 - (from.y * (1000 - share) + to.y * share) < 1000
  claim min(from.x, to.x) <= result.x <= max(from.x, to.x)
  claim min(from.y, to.y) <= result.y <= max(from.y, to.y)

  from.after(Step { x: (to.x - from.x) * share / 1000, y: (to.y - from.y) * share / 1000 })
}

// This states the harm without the rule's help: however finely a clear walk is divided, no point
// along it is in a wall. The point is `part / whole` of the way, and both sides are scaled by
// `whole`.
pub proof fn clear_walks_touch_no_wall(
  walls: [Wall],
  from: Point,
  to: Point,
  part: Int,
  whole: Int,
) {
  require is_clear(walls, from, to) and 0 <= part <= whole and whole > 0

  spec x = from.x * (whole - part) + to.x * part
  spec y = from.y * (whole - part) + to.y * part
  claim every wall in walls {
    not (wall.left * whole <= x <= wall.right * whole
      and wall.top * whole <= y <= wall.bottom * whole)
  }
}

// The same goes for a line of sight.
pub proof fn sight_lines_touch_no_wall(
  walls: [Wall],
  from: Point,
  to: Point,
  part: Int,
  whole: Int,
) {
  require is_in_sight(walls, from, to) and 0 <= part <= whole and whole > 0

  claim every wall in walls { not wall.holds(from, to, part, whole) }

  prove every wall in walls { not wall.holds(from, to, part, whole) } by {
    if wall.holds(from, to, part, whole) { corners_straddle(wall, from, to, part, whole) }
  }
}

spec fn Wall.holds(self, from: Point, to: Point, part: Int, whole: Int) -> Bool {
  @left * whole <= from.x * (whole - part) + to.x * part <= @right * whole
    and @top * whole <= from.y * (whole - part) + to.y * part <= @bottom * whole
}

// If a point of the line is in the wall, the corners can't all be on one side of it.
proof fn corners_straddle(wall: Wall, from: Point, to: Point, part: Int, whole: Int) {
  require wall.holds(from, to, part, whole) and whole > 0

  spec east = to.x - from.x
  spec south = to.y - from.y
  spec top = wall.top - from.y
  spec bottom = wall.bottom - from.y
  spec left = wall.left - from.x
  spec right = wall.right - from.x
  claim min(east * top, east * bottom) <= max(south * left, south * right)
  claim min(south * left, south * right) <= max(east * top, east * bottom)

  scaling_keeps_between(top, south * part, bottom, whole, east)
  scaling_keeps_between(left, east * part, right, whole, south)
}

proof fn scaling_keeps_between(low: Int, middle: Int, high: Int, whole: Int, factor: Int) {
  require low * whole <= middle <= high * whole and whole > 0

  claim min(factor * low, factor * high) * whole <= factor * middle
  claim factor * middle <= max(factor * low, factor * high) * whole
}
