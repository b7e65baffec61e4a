// The hotel's ground floor: a garden, the ballroom and a foyer, from west to east.
import ./vector { Vector }
import ./walls { Wall }

pub const width = 44.0
pub const height = 26.0

pub const fixed_walls: List<Wall> = [
  wall(0, 0, 44_000, 1_000),
  wall(0, 25_000, 44_000, 26_000),
  wall(0, 0, 1_000, 26_000),
  wall(43_000, 0, 44_000, 26_000),
  // Each end of the ballroom has two doorways.
  wall(6_850, 1_000, 7_150, 7_500),
  wall(6_850, 11_000, 7_150, 15_000),
  wall(6_850, 18_500, 7_150, 25_000),
  wall(36_850, 1_000, 37_150, 7_500),
  wall(36_850, 11_000, 37_150, 15_000),
  wall(36_850, 18_500, 37_150, 25_000),
]

pub fn wall(left: i32, top: i32, right: i32, bottom: i32) -> Wall {
  proved require left < right and top < bottom

  Wall { left, top, right, bottom }
}

table Facing | x: F64 | y: F64 {
  north      | 0.0    | -1.0
  east       | 1.0    | 0.0
  south      | 0.0    | 1.0
  west       | -1.0   | 0.0
}

// A venue is a small platform against an outer wall, and the bay of open floor in front of it.
pub table Venue | label: Str      | x: F64 | y: F64 | facing: Facing {
  rose          | "Rose Stage"    | 12.0   | 1.0    | :south
  crystal       | "Crystal Stage" | 22.0   | 1.0    | :south
  opal          | "Opal Stage"    | 32.0   | 1.0    | :south
  clover        | "Clover Stage"  | 12.0   | 25.0   | :north
  mirror        | "Mirror Stage"  | 22.0   | 25.0   | :north
  velvet        | "Velvet Stage"  | 32.0   | 25.0   | :north
  garden        | "Garden"        | 1.0    | 7.0    | :east
  orchard       | "Orchard"       | 1.0    | 19.0   | :east
  foyer         | "Foyer"         | 43.0   | 7.0    | :west
  lounge        | "Lounge"        | 43.0   | 19.0   | :west
}

pub const platform_radius = 1.3
pub const bay_width = 9.0
pub const bay_depth = 5.5

// The middle of the platform's back edge.
pub fn Venue.anchor(self) -> Vector { Vector(@x, @y) }
pub fn Venue.forward(self) -> Vector { Vector(@facing.x, @facing.y) }

// The place that's `offset.y` out from the wall, and `offset.x` to the speaker's right.
pub fn Venue.place(self, offset: Vector) -> Vector {
  @anchor() + @forward().rightward() * offset.x + @forward() * offset.y
}

pub fn Venue.microphone(self) -> Vector { @place(Vector(0.0, 1.0)) }

pub fn Venue.bay_has(self, place: Vector) -> Bool {
  offset = place - @anchor()
  offset.dot(@forward()) <= bay_depth
    and offset.dot(@forward().rightward()).abs() <= bay_width / 2.0
}
