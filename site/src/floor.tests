// The ballroom's west wall, with a doorway below it.
const west_wall = Wall { left: 6_900, top: 0, right: 7_100, bottom: 5_000 }
const at_wall = Point { x: 6_500, y: 2_000 }
const at_door = Point { x: 6_500, y: 8_000 }
const east = Step { x: 1_000 }

test "only those who get through the door are counted in, and they're counted out again" {
  var floor = Floor([west_wall], [at_wall, at_door, at_door], at_door)
  expect (floor.inside, floor.outside) == (0, 3)
  floor.move_everyone([east, east, east], east)
  expect (floor.inside, floor.outside) == (2, 1)
  floor.move_everyone([east, Step { x: -1_000 }, east], east)
  expect (floor.inside, floor.outside) == (1, 2)
}

test "the coordinator is stopped by walls like anyone else" {
  var floor = Floor([west_wall], [], at_wall)
  floor.move_everyone([], east)
  expect floor.coordinator == at_wall
}

test "nobody may start in a wall" {
  in_wall = Point { x: 7_000, y: 2_000 }
  expect Floor([west_wall], [in_wall], at_door) fails StartsInWall {}
  expect Floor([west_wall], [at_door], in_wall) fails StartsInWall {}
}
