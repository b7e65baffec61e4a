// Where someone is drawn between two ticks, and why that's never in a wall.
import ./vector { Vector, meters }
import ./walls { Point, Thousandths, Wall, is_clear, partway }

// `walls` is only for the claim.
pub fn place_between(walls: [Wall], from: Point, to: Point, share: Thousandths) -> Vector {
  claim if is_clear(walls, from, to) { is_in_no_wall(walls, result) }

  place = partway(from, to, share)
  prove every wall in walls {
    keeps_order(place.x, wall.left)
      and keeps_order(place.x, wall.right)
      and keeps_order(place.y, wall.top)
      and keeps_order(place.y, wall.bottom)
  } by {
    meters_keep_order(place.x, wall.left)
    meters_keep_order(place.x, wall.right)
    meters_keep_order(place.y, wall.top)
    meters_keep_order(place.y, wall.bottom)
  }

  Vector.of(place)
}

// This is in meters, as the painter has it.
pub spec fn is_in_no_wall(walls: [Wall], place: Vector) -> Bool {
  every wall in walls {
    place.x < meters(wall.left)
      or place.x > meters(wall.right)
      or place.y < meters(wall.top)
      or place.y > meters(wall.bottom)
  }
}

// Rounding to meters can't carry a place over a wall's edge.
spec fn keeps_order(at: Int, edge: i32) -> Bool {
  (at >= edge or meters(at) < meters(edge)) and (at <= edge or meters(at) > meters(edge))
}

proof fn meters_keep_order(at: Int, edge: i32) { claim keeps_order(at, edge) }
