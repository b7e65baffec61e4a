import ./day { Day }
import ./hotel { Venue }
import ./weekend { Weekday }

const sample = [
  Footprint { place: Vector(0.0, 0.0), showing: :beekeepers, walked_share: 1.0 },
  Footprint { place: Vector(1.0, 0.0), showing: :beekeepers, walked_share: 1.0 },
  Footprint { place: Vector(4.0, 4.0), showing: :magicians, walked_share: 0.0 },
  Footprint { place: Vector(4.0, 6.0), showing: :magicians, walked_share: 1.0 },
]

expect totals(sample) == Totals { walked: 3.0, ridden: 5.0, flips: 1 }

test "her route is cut at each flip, with no gap" {
  expect stretches(sample) == [
    Stretch { showing: :beekeepers, places: [Vector(0.0, 0.0), Vector(1.0, 0.0)] },
    Stretch { showing: :magicians, places: [Vector(1.0, 0.0), Vector(4.0, 4.0), Vector(4.0, 6.0)] },
  ]
}

test "a guest's walks run from one session to the next, and standing leaves none" {
  var friday = Day(Weekday.friday.listing.plan())
  for _ in 0..420 { friday.advance(Vector {}) }
  span = Span { first: 0, last: 420 }

  // Guest 0 is the first to leave the garden, and guest 319 the last to leave the Crystal Stage.
  places = friday.journal.walks_of(0, span).flat_map(walk => walk)
  expect Venue.garden.bay_has(places[0]) and Venue.velvet.bay_has(places[places.size - 1])
  expect friday.journal.walks_of(319, span).is_empty()
  expect friday.journal.walks_of(0, Span { first: 390, last: 420 }).is_empty()
}

// A guest who goes down the west side of Saturday's first partition, and off round its end at y =
// 14.5, with one stride from `from` to `to`.
fn walks_round_corner(from: Point, to: Point) -> List<List<Vector>> {
  down = List.filled_by(7, i => Point { ..from, y: from.y - 1_000 * (6 - i) })
  across = List.filled_by(7, i => Point { ..to, x: to.x + 1_000 * i })
  censuses: List<List<Point>> = (down + across).map(place => [place])
  Journal { walls: Weekday.saturday.listing.plan().partitions, censuses }.walks_of(0, Span {
    first: 0,
    last: 104,
  })
}

test "a walk round a corner is drawn whole, unless a stride would cut through the partition" {
  to = Point { x: 17_400, y: 14_750 }
  expect walks_round_corner(Point { x: 16_600, y: 14_450 }, to).map(walk => walk.size) == [14]
  expect walks_round_corner(Point { x: 16_600, y: 14_300 }, to).map(walk => walk.size) == [7, 7]
}
