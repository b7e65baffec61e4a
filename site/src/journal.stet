// A record of where everyone went, for the closing diagram.
import ./crowd { Crowd }
import ./schedule { Convention }
import ./vector { Vector }
import ./walls { Point, Wall, is_in_sight }

// The guests' places are noted this often, and hers at every tick.
const ticks_per_census = 8

// A guest who moves less than this many meters between two of those isn't going anywhere.
const least_stride = 0.5

// A shorter walk than this is only someone moving up a line, or stepping aside.
const fewest_strides = 5

// `walked_share` is how much of the stride to this place she walked, by the rule in `riding`.
pub data Footprint { place: Vector, showing: Convention, walked_share: F64 }

// A part of the day, from one tick to another, including both.
pub data Span { first: Int, last: Int }

pub type Journal {
  pub readonly walls: List<Wall>,
  pub readonly route: List<Footprint> = [],
  censuses: List<List<Point>> = [],
}

pub fn Journal.new(crowd: Crowd, showing: Convention) -> Journal {
  var journal = Journal { walls: crowd.floor.walls }
  journal.note(crowd, showing)
  journal
}

// Call this after every tick.
pub fn Journal.note(edit self, crowd: Crowd, showing: Convention) {
  place = crowd.coordinator()
  stride = place - (@route.last()?.place else place)
  walked_share = crowd.gait.walked_share(stride, () => crowd.current(showing))
  @route.push(Footprint { place, showing, walked_share })
  if crowd.tick % ticks_per_census == 0 { @censuses.push(crowd.floor.guests) }
}

// Forgets all that was noted after this tick.
pub fn Journal.cut_back_to(edit self, tick: Int) {
  @route.truncate(tick + 1)
  @censuses.truncate(tick / ticks_per_census + 1)
}

pub spec fn Journal.is_up_to(self, tick: Int) -> Bool {
  @route.size == tick + 1 and @censuses.size == tick / ticks_per_census + 1
}

pub spec fn Journal.leads_to(self, later: Journal) -> Bool {
  @walls == later.walls
    and @route.size <= later.route.size
    and @censuses.size <= later.censuses.size
    and identical(@route[..], later.route[..@route.size])
    and identical(@censuses[..], later.censuses[..@censuses.size])
}

pub fn Journal.route_in(self, span: Span) -> [Footprint] { @route[span.first..span.last + 1] }

// The walks that one guest took, leaving out the time that they spent standing.
pub fn Journal.walks_of(self, guest: Int, span: Span) -> List<List<Vector>> {
  @trails_of(guest, span).map(trail => trail.map(Vector.of))
}

// A guest can get round a corner between two censuses. Their trail has a gap there, since a
// straight line would show them going through the wall.
fn Journal.trails_of(self, guest: Int, span: Span) -> List<List<Point>> {
  claim every trail in result {
    every i in 1..trail.size { is_in_sight(@walls, trail[i - 1], trail[i]) }
  }

  var walks = List<List<Point>>(), was_walking = false
  for census in span.first.ceil_div(ticks_per_census)..span.last / ticks_per_census {
    invariant every trail in walks {
      every i in 1..trail.size { is_in_sight(@walls, trail[i - 1], trail[i]) }
    }

    invariant if was_walking { walks.last()?.last() == @censuses[census][guest] }

    from = @censuses[census][guest]
    to = @censuses[census + 1][guest]
    is_walking =
      Vector.of(from).distance_to(Vector.of(to)) >= least_stride and is_in_sight(@walls, from, to)
    if is_walking and not was_walking { walks.push([from]) }
    if is_walking { walks[walks.size - 1].push(to) }
    was_walking = is_walking
  }

  walks.filter(walk => walk.size > fewest_strides)
}

pub data Totals { walked: F64 = 0.0, ridden: F64 = 0.0, flips: Int = 0 }

pub fn totals(route: [Footprint]) -> Totals {
  var sums = Totals {}
  for i in 1..route.size {
    stride = route[i - 1].place.distance_to(route[i].place)
    sums.walked += stride * route[i].walked_share
    sums.ridden += stride * (1.0 - route[i].walked_share)
    if route[i].showing != route[i - 1].showing { sums.flips += 1 }
  }

  sums
}

// A part of her route between two flips. Each begins where the one before it ends.
pub data Stretch { showing: Convention, places: List<Vector> }

pub fn stretches(route: [Footprint]) -> List<Stretch> {
  var found = List<Stretch>()
  for i in 1..route.size {
    if found.last()?.showing != route[i].showing {
      found.push(Stretch { showing: route[i].showing, places: [route[i - 1].place] })
    }

    found[found.size - 1].places.push(route[i].place)
  }

  found
}
