// The parts of the hotel that don't move during a day.
import browser
import math { tau }
import random
import ../floor { ballroom_east, ballroom_west }
import ../hotel { Venue }
import ../vector { Vector, meters }
import ../walls { Wall }
import ./brush { Brush, night }

const west = meters(ballroom_west)
const east = meters(ballroom_east)
const center = Vector(hotel.width / 2.0, hotel.height / 2.0)

pub fn paint(brush: Brush, walls: [Wall]) {
  brush.on_floor()
  carpet(brush)
  medallion(brush)
  lawn(brush)
  tiles(brush)
  for venue in Venue.all { platform(brush, venue) }
  all_walls(brush, walls)
  margin(brush, night)
}

fn carpet(brush: Brush) {
  brush.block(0.0, 0.0, hotel.width, hotel.height, "#12303b")
  for column in 0..=30 {
    for row in 0..=13 {
      middle = Vector(west + F64(column), F64(row * 2 + column % 2))
      brush.trace(List.filled_by(4, i => middle + Vector.at_angle(tau * F64(i) / 4.0) * 0.22))
      brush.fill("#173a46")
    }
  }
}

fn medallion(brush: Brush) {
  brush.disc(center, 4.9, "#153641")
  for ray in 0..16 {
    edges = [0.0, 0.5].map(half => center + Vector.at_angle(tau * (F64(ray) + half) / 16.0) * 4.3)
    brush.trace([center, edges[0], edges[1]])
    brush.fill("#193f4b")
  }

  for radius in [4.55, 4.9] { brush.ring(center, radius, "#3d5a55", 0.06) }
  glow(brush, center, 13.0)
}

fn glow(brush: Brush, source: Vector, radius: F64) {
  light = brush.pen.create_radial_gradient(source.x, source.y, 0, source.x, source.y, radius)
  light.add_color_stop(0, "#ffe2aa24")
  light.add_color_stop(1, "#ffe2aa00")
  brush.pen.fill_style = light
  brush.pen.fill_rect(source.x - radius, source.y - radius, 2.0 * radius, 2.0 * radius)
}

fn lawn(brush: Brush) {
  brush.block(0.0, 0.0, west, hotel.height, "#1b3d2a")

  var rng = random.new(1)
  for i in 0..260 {
    place = Vector(rng.float() * (west - 0.2), rng.float() * hotel.height)
    brush.disc(place, 0.08, if i % 7 == 0 { "#6f9470" } else { "#275236" })
  }
}

fn tiles(brush: Brush) {
  brush.block(east, 0.0, hotel.width - east, hotel.height, "#33212d")
  for column in 0..7 {
    for row in column % 2..26 by 2 {
      brush.block(east + F64(column), F64(row), 1.0, 1.0, "#3e2936")
    }
  }
}

fn platform(brush: Brush, venue: Venue) {
  glow(brush, venue.anchor(), 6.0)
  brush.disc(venue.anchor(), hotel.platform_radius, "#7a4a2f")
  brush.ring(venue.anchor(), hotel.platform_radius, "#c79a5b", 0.09)
}

fn all_walls(brush: Brush, walls: [Wall]) {
  brush.pen.save()
  brush.pen.shadow_color = "#000000b0"
  brush.pen.shadow_blur = 0.5 * brush.scale
  for wall in walls {
    brush.wall(wall, if hotel.fixed_walls.has(wall) { "#9c8763" } else { "#e8dcc0" })
  }

  brush.pen.restore()
}

// Covers all but the inner edge of the outer walls, to leave room for the signs.
pub fn margin(brush: Brush, color: Str) {
  brush.pen.line_join = :miter
  brush.pen.begin_path()
  brush.pen.rect(0, 0, hotel.width, hotel.height)
  brush.stroke(color, 1.86)
}

// From now on the pen draws along the wall behind a venue, in centimeters from the middle.
pub fn along_wall(brush: Brush, venue: Venue) {
  brush.upright_at(venue.place(Vector(0.0, -0.52)))
  brush.pen.rotate(-brush.pixel(venue.forward()).with_length(1.0).x * tau / 4.0)
}
