import ./hotel

// The ballroom's west wall, with a doorway below it.
const west_wall = Wall { left: 6_900, top: 0, right: 7_100, bottom: 5_000 }
const at_wall = Point { x: 6_500, y: 2_000 }
const at_door = Point { x: 6_500, y: 8_000 }
const east = Step { x: 1_000 }

test "only those who get through the door are counted in, and they're counted out again" {
  var floor = Floor([west_wall], [at_wall, at_door, at_door], at_door)
  expect (floor.inside, floor.outside) == (0, 3)
  floor.move_everyone([east, east, east], east)
  expect (floor.inside, floor.outside) == (2, 1)
  floor.move_everyone([east, Step { x: -1_000 }, east], east)
  expect (floor.inside, floor.outside) == (1, 2)
}

test "the coordinator is stopped by walls like anyone else" {
  var floor = Floor([west_wall], [], at_wall)
  floor.move_everyone([], east)
  expect floor.coordinator == at_wall
}

test "nobody may start in a wall" {
  in_wall = Point { x: 7_000, y: 2_000 }
  expect Floor([west_wall], [in_wall], at_door) fails StartsInWall {}
  expect Floor([west_wall], [at_door], in_wall) fails StartsInWall {}
}

// The head count's claim and its code both go by is_in_ballroom, so this checks it by the hotel.
test "the ballroom ends in the middle of each wall that has doorways" {
  ends = hotel.fixed_walls.filter(wall => wall.left > 0 and wall.right < 44_000)
  expect ends.size == 6
  for wall in ends {
    middle = Point { x: (wall.left + wall.right) / 2, y: wall.top }
    is_west_end = middle.x < 22_000
    expect is_in_ballroom(middle) == is_west_end
    expect is_in_ballroom(middle.after(Step { x: -1 })) != is_west_end
  }
}
