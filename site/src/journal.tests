import math { tau }
import ./day { Day, Plan }
import ./helpers { session_of }
import ./hotel { Venue }
import ./weekend { Weekday }

const sample = [
  Footprint { place: Vector(0.0, 0.0), showing: :beekeepers, walked_share: 1.0 },
  Footprint { place: Vector(1.0, 0.0), showing: :beekeepers, walked_share: 1.0 },
  Footprint { place: Vector(4.0, 4.0), showing: :magicians, walked_share: 0.0 },
  Footprint { place: Vector(4.0, 6.0), showing: :magicians, walked_share: 1.0 },
]

expect totals(sample) == Totals { walked: 3.0, carried: 5.0, flips: 1 }

test "her route is cut at each flip, with no gap" {
  expect stretches(sample) == [
    Stretch { showing: :beekeepers, places: [Vector(0.0, 0.0), Vector(1.0, 0.0)] },
    Stretch { showing: :magicians, places: [Vector(1.0, 0.0), Vector(4.0, 4.0), Vector(4.0, 6.0)] },
  ]
}

test "a guest's walks run from one session to the next, and standing leaves none" {
  var friday = Day(Weekday.friday.listing.plan())
  for _ in 0..420 { friday.advance(Vector {}) }
  span = Span { first: 0, last: 420 }

  // Guest 0 is the first to leave the garden, and guest 319 the last to leave the Crystal Stage.
  places = friday.journal.walks_of(0, span).flat_map(walk => walk)
  expect Venue.garden.bay_has(places[0]) and Venue.velvet.bay_has(places[places.size - 1])
  expect friday.journal.walks_of(319, span).is_empty()
  expect friday.journal.walks_of(0, Span { first: 390, last: 420 }).is_empty()
}

// A guest who goes down the west side of Saturday's first partition, and off round its end at y =
// 14.5, with one stride from `from` to `to`.
fn walks_round_corner(from: Point, to: Point) -> List<List<Vector>> {
  down = List.filled_by(7, i => Point { ..from, y: from.y - 1_000 * (6 - i) })
  across = List.filled_by(7, i => Point { ..to, x: to.x + 1_000 * i })
  censuses: List<List<Point>> = (down + across).map(place => [place])
  Journal { walls: Weekday.saturday.listing.plan().partitions, censuses }.walks_of(0, Span {
    first: 0,
    last: 104,
  })
}

test "a walk round a corner is drawn whole, unless a stride would cut through the partition" {
  to = Point { x: 17_400, y: 14_750 }
  expect walks_round_corner(Point { x: 16_600, y: 14_450 }, to).map(walk => walk.size) == [14]
  expect walks_round_corner(Point { x: 16_600, y: 14_300 }, to).map(walk => walk.size) == [7, 7]
}

// A while in which she holds one of eight directions, or none.
data Spell { flips: Bool, direction: Int?, ticks: Int } where 1 <= ticks <= 45

fn Spell.heading(self) -> Vector {
  @direction.map(eighths => Vector.at_angle(tau * F64(eighths % 8) / 8.0)) else Vector {}
}

// She's among a crowd that's about to leave, in its way, or beside the partition that it passes.
table Start | place: Vector {
  among     | Vector(12.0, 4.0)
  ahead     | Vector(14.5, 6.5)
  beside    | Vector(17.4, 6.4)
}

// One track crosses the ballroom, and she starts as a Beekeeper.
fn crossing_of(convention: Convention, start: Start) -> Day {
  program = [session_of(convention, 0, :mingle, :rose), session_of(convention, 15, :talk, :velvet)]
  Day(Plan { program, partitions: Weekday.friday.listing.plan().partitions, start: start.place })
}

fn first_six(spells: [Spell]) -> [Spell] { spells[..min(spells.size, 6)] }

test "if nothing steers her, she walks nowhere, however she flips" (
  start: Start,
  spells: List<Spell>,
) {
  set_time_limit(120s)
  var day = crossing_of(:beekeepers, start)
  for spell in first_six(spells) {
    if spell.flips { day.flip_badge() }
    for _ in 0..spell.ticks { day.advance(Vector {}) }
  }

  expect totals(day.journal.route).walked == 0.0
}

test "among strangers she rides nowhere, however she stops and starts" (
  start: Start,
  spells: List<Spell>,
) {
  set_time_limit(120s)
  var day = crossing_of(:magicians, start)
  for spell in first_six(spells) {
    for _ in 0..spell.ticks { day.advance(spell.heading()) }
  }

  expect totals(day.journal.route).carried == 0.0
}

test "every stride is ridden or walked, and with nothing steering only her last steps are walked" (
  start: Start,
  spells: List<Spell>,
) {
  set_time_limit(120s)

  // She walks at most 57 millimeters in a tick, and loses a fifth of that pace at each as she
  // stops.
  var day = crossing_of(:beekeepers, start), own_stride = 0.0
  for spell in first_six(spells) {
    if spell.flips { day.flip_badge() }
    for _ in 0..spell.ticks {
      from = day.crowd.coordinator()
      day.advance(spell.heading())
      stride = from.distance_to(day.crowd.coordinator())
      split = totals(day.journal.route[day.crowd.tick - 1..])
      expect split.carried >= 0.0 and split.walked >= 0.0
      expect (split.carried + split.walked - stride).abs() < 1e-9

      own_stride = if spell.direction is none { 0.8 * own_stride } else { 0.057 }
      if spell.direction is none {
        // A step is rounded to whole millimeters.
        expect split.walked <= own_stride + 0.002
      } else {
        expect split.carried
          == if day.crowd.current(day.showing).is_sweeping() { stride } else { 0.0 }
      }
    }
  }
}

// Small talk has slowed her to 0.51 meters a second, from which ten ticks take her 61 millimeters.
test "as she comes to a stop in a crowd, her last steps are walked and its nudging is ridden" {
  var day = crossing_of(:beekeepers, :among)
  for _ in 0..30 { day.advance(Vector(0.0, 1.0)) }
  for _ in 0..10 { day.advance(Vector {}) }
  split = totals(day.journal.route[30..])
  expect 0.05 < split.walked < 0.065 and split.carried > 0.005
}
