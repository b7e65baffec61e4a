// The closing diagram: every guest's walks as fine lines on a floor plan, and her route on top.
import browser
import ../day { Day }
import ../hotel { Venue }
import ../journal { Footprint, Span }
import ../schedule { Convention }
import ../vector { Vector }
import ../walls { Wall }
import ./brush { Brush, color_of, sans, serif }
import ./scenery

const paper = "#f6efdf"
const ink = "#1c2b33"

// These are darker than the conventions' usual colors, to show on paper.
table flow_color(convention: Convention) -> Str {
  :beekeepers => "#cf8500"
  :magicians  => "#6d3fd1"
}

// `leg` picks the way to one microphone. Without it, the diagram has the whole day.
pub fn paint(brush: Brush, today: Day, leg: Int?) {
  span = today.span_of(leg)
  floor_plan(brush, today.crowd.floor.walls)
  flows(brush, today, span, if leg is none { 0.07 } else { 0.16 })
  flow_arrows(brush, today, span)
  route(brush, today.journal.route_in(span))
  microphones(brush, today, leg)
}

fn floor_plan(brush: Brush, walls: [Wall]) {
  brush.on_floor()
  brush.block(0.0, 0.0, hotel.width + 1.0, hotel.height + 1.0, paper)
  for x in 1..44 { brush.block(F64(x), 0.0, 0.03, hotel.height, "#e6dcc5") }
  for y in 1..26 { brush.block(0.0, F64(y), hotel.width, 0.03, "#e6dcc5") }
  for venue in Venue.all { brush.disc(venue.anchor(), hotel.platform_radius, "#dccfb0") }
  for wall in walls { brush.wall(wall, "#6f6857") }
  scenery.margin(brush, paper)
  for venue in Venue.all { venue_name(brush, venue) }
}

fn venue_name(brush: Brush, venue: Venue) {
  scenery.along_wall(brush, venue)
  brush.write(venue.label, 0.0, 3.0, "60px {serif}", ink, max_width: 960.0)
}

// Each walk is faint, so the busiest lanes build up the strongest color. The tracks take turns, or
// one convention would cover the other wherever they share a lane.
fn flows(brush: Brush, today: Day, span: Span, opacity: F64) {
  guests = today.crowd.guests
  brush.on_floor()
  for i in List
      .filled_by(guests.size, index => index)
      .sorted_by(index => guests[index].ticket.seat) {
    for walk in today.journal.walks_of(i, span) {
      brush.trace(walk)
      brush.faded(opacity, () => brush.stroke(flow_color(guests[i].ticket.convention), 0.09))
    }
  }
}

// The guest at the head of each track shows which way its stream ran.
fn flow_arrows(brush: Brush, today: Day, span: Span) {
  for i, guest in today.crowd.guests {
    if guest.ticket.seat != 0 { continue }
    for walk in today.journal.walks_of(i, span) {
      for at in 3..walk.size - 1 by 4 {
        brush.arrowhead(
          walk[at],
          walk[at + 1] - walk[at - 1],
          0.3,
          flow_color(guest.ticket.convention),
        )
      }
    }
  }
}

fn route(brush: Brush, footprints: [Footprint]) {
  brush.trace(footprints.map(footprint => footprint.place))
  brush.stroke(paper, 0.56)
  brush.stroke(ink, 0.38)

  stretches = journal.stretches(footprints)
  for stretch in stretches {
    brush.trace(stretch.places)
    brush.stroke(color_of(stretch.showing), 0.2)
  }

  for i in 1..stretches.size {
    brush.disc(stretches[i].places[0], 0.28, ink)
    brush.disc(stretches[i].places[0], 0.19, "#ffffff")
  }

  brush.upright_at(footprints[0].place)
  brush.block(-85.0, -38.0, 170.0, 76.0, ink, radius: 38.0)
  brush.write("Start", 0.0, 3.0, "bold 46px {sans}", paper, max_width: 135.0)
}

fn microphones(brush: Brush, today: Day, leg: Int?) {
  shown = List.filled_by(today.outcomes.size, i => i).filter(i => leg is none or leg == i)
  for venue in Venue.all {
    here = shown.filter(i => today.talks[i].venue == venue)
    for order, i in here {
      brush.upright_at(marker_place(venue, order, here.size))
      marker(brush, i + 1, today.outcomes[i] == :missed)
    }
  }
}

// A venue can host several talks, so their markers stand side by side, in reading order.
fn marker_place(venue: Venue, order: Int, count: Int) -> Vector {
  along_wall = Vector(venue.forward().y.abs(), venue.forward().x.abs())
  venue.microphone() + along_wall * (1.3 * (F64(order) - F64(count - 1) / 2.0))
}

fn marker(brush: Brush, number: Int, is_missed: Bool) {
  color = if is_missed { "#c22f26" } else { "#17794a" }
  brush.disc(Vector {}, 54.0, if is_missed { "#ffffff" } else { color })
  brush.ring(Vector {}, 54.0, color, 10.0)
  brush.write("{number}", 0.0, 4.0, "bold 60px {sans}", if is_missed { color } else { "#ffffff" })
}
