const screen = Wall { left: 1000, top: 0, right: 1200, bottom: 5000 }
const beside = Point { x: 700, y: 2000 }

test "a step in the open is taken in full" {
  expect walk([screen], beside, Step { x: -90, y: 40 }) == Point { x: 610, y: 2040 }
}

test "a slanting step slides along a partition" {
  expect walk([screen], beside, Step { x: 150, y: 40 }) == Point { x: 700, y: 2040 }
}

test "a stride long enough to land beyond a partition is still stopped" {
  expect walk([screen], beside, Step { x: 3000 }) == beside
}

test "nobody squeezes between two partitions that meet at a corner" {
  other = Wall { left: -4000, top: 5000, right: 1000, bottom: 5200 }
  corner = Point { x: 800, y: 4800 }
  expect walk([screen, other], corner, Step { x: 900, y: 900 }) == corner
}
