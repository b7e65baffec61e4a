// Paints one frame of the game.
import browser
import ../crowd { Crowd }
import ../hotel { Venue }
import ../notices { notices_at }
import ../orientation { Orientation }
import ../playback { Playback }
import ../schedule { Session }
import ../steering { guest_pace }
import ../vector { Vector }
import ../walls { Wall }
import ./brush { Brush, blank_canvas, color_of, is_wiped, night, serif }
import ./cards { Card }
import ./cues
import ./figures { Stamps }
import ./scenery

// A painter suits one size of canvas and one set of walls. `cards` has one for each venue.
pub type Painter { brush: Brush, backdrop: HTMLCanvasElement, stamps: Stamps, cards: List<Card> }

pub fn Painter.new(canvas: HTMLCanvasElement, walls: [Wall]) -> Painter {
  backdrop = blank_canvas(canvas.width, canvas.height)
  scenery.paint(Brush(backdrop), walls)
  brush = Brush(canvas)
  css_scale = F64(max(canvas.client_width, canvas.client_height)) / hotel.width
  cards = Venue.all.map(venue => Card.at(venue, brush.orientation, css_scale))
  Painter { brush, backdrop, stamps: Stamps(brush.scale), cards }
}

pub fn Painter.orientation(self) -> Orientation { @brush.orientation }

// Whether it still has the pictures that it copies into each frame.
pub fn Painter.is_whole(self) -> Bool { not is_wiped(@backdrop) and @stamps.are_whole() }

pub fn Painter.paint(self, scene: Playback, destination: Vector?) {
  @brush.pen.reset_transform()
  @brush.pen.draw_image(@backdrop, 0, 0)
  for venue in Venue.all { prop(@brush, scene.day().crowd, venue) }
  currents(@brush, scene)
  cues.paint_below(@brush, scene, destination)
  @guests(scene)

  // Notices go under the ring and under her, so they can't hide either.
  @notices(scene.day().crowd)
  cues.paint_above(@brush, scene, @cards)
  for venue in Venue.all { sign(@brush, venue, scene.day().crowd.session_at(venue)) }
  coordinator(@brush, scene)
  cues.paint_remark(@brush, scene)
}

fn prop(brush: Brush, crowd: Crowd, venue: Venue) {
  session = crowd.session_at(venue) else return
  brush.upright_at(venue.place(Vector(0.0, 0.6)))
  figures.prop(brush, session.convention)
}

// These are in centimeters. Stages are ten meters apart.
const sign_width = 930.0
const sign_gap = 35.0

// A sign has the venue's name, and then the session that guests are attending or heading for there.
// If the two don't fit, it's the title that's squeezed.
fn sign(brush: Brush, venue: Venue, session: Session?) {
  (name_font, title_font) = ("72px {serif}", "60px {serif}")
  name_width = brush.width_of(venue.label, name_font)
  wanted = session.map(current => sign_gap + brush.width_of(current.title, title_font)) else 0.0
  rest = min(wanted, sign_width - name_width)

  // The board covers any hats and ripples that reach over the wall, out to the canvas's edge.
  top = if brush.pixel(venue.forward()).y < 0.0 { -44.0 } else { -52.0 }
  scenery.along_wall(brush, venue)
  brush.block(-(name_width + rest) / 2.0, top, name_width + rest, 96.0, night)
  brush.write(venue.label, -rest / 2.0, 3.0, name_font, "#f3ead6")
  if session is some(current) {
    (x, color) = ((name_width + sign_gap) / 2.0, color_of(current.convention))
    brush.write(current.title, x, 6.0, title_font, color, max_width: rest - sign_gap)
  }
}

// The streams that would carry her glow like rivers, so a flip changes the whole map.
fn currents(brush: Brush, scene: Playback) {
  brush.on_floor()
  brush.pen.begin_path()
  for i, guest in scene.day().crowd.guests {
    if guest.ticket.convention != scene.day().showing or not guest.is_hurrying() { continue }
    head = scene.guest(i)
    tail = head - guest.velocity * 0.3
    brush.pen.move_to(tail.x, tail.y)
    brush.pen.line_to(head.x, head.y)
  }

  color = color_of(scene.day().showing)
  brush.faded(0.2, () => brush.stroke(color, 2.0))
  brush.faded(0.55, () => brush.stroke(color, 0.09))
}

fn Painter.guests(self, scene: Playback) {
  guests = scene.day().crowd.guests
  places = List.filled_by(guests.size, i => scene.guest(i))
  depths = places.map(place => @brush.pixel(place).y)
  @brush.pen.reset_transform()
  for i in List.filled_by(guests.size, index => index).sorted_by(index => depths[index]) {
    bounce = (scene.seconds() * 11.0 + F64(i)).sin().abs()
    hop = 0.12 * bounce * (0.15 + guests[i].velocity.length() / guest_pace)
    @stamps.stamp(@brush, guests[i].ticket.convention, i, places[i], hop)
  }
}

fn Painter.notices(self, crowd: Crowd) {
  for notice in notices_at(crowd.program, crowd.tick) {
    @cards[Int(notice.from)].paint(@brush, notice, crowd.wayfinder)
  }
}

fn coordinator(brush: Brush, scene: Playback) {
  effort = min(scene.day().crowd.gait.velocity.length(), 1.0)
  brush.upright_at(scene.coordinator())
  figures.coordinator(brush, scene.day().showing, effort * (scene.seconds() * 14.0).sin())
}
