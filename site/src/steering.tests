expect F64(columns) == hotel.width and F64(rows) == hotel.height

test "two walkers who meet head on each bear right" {
  eastbound = Body { place: Vector(10.0, 10.0), velocity: Vector(4.0, 0.0) }
  westbound = Body { place: Vector(10.6, 10.0), velocity: Vector(-4.0, 0.0) }
  expect give_way(eastbound, westbound).y > 0.0
  expect give_way(westbound, eastbound).y < 0.0
}

test "looking only at neighbors gives the same as looking at everyone" (places: List<(u8, u8)>) {
  bodies = places.map(((x, y)) => Body {
    place: Vector(1.2 + F64(x) / 64.0, 1.2 + F64(y) / 64.0),
    velocity: Vector(if x % 2 == 0 { 3.0 } else { -3.0 }, 0.0),
  })

  neighbors = Neighbors(bodies)
  for body in bodies {
    var total = Vector {}
    for other in bodies { total += give_way(body, other) }
    expect neighbors.jostle(bodies, body).distance_to(total.at_most(3.2)) < 1.0e-9
  }
}
