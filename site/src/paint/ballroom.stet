// Paints one frame of the game.
import browser
import ../crowd { Crowd }
import ../hotel { Venue }
import ../playback { Playback }
import ../steering { guest_pace }
import ../vector { Vector }
import ../walls { Wall }
import ./brush { Brush, blank_canvas, color_of }
import ./cues
import ./figures { Stamps }
import ./scenery

// A painter suits one size of canvas and one set of walls.
pub type Painter { brush: Brush, backdrop: HTMLCanvasElement, stamps: Stamps }

pub fn Painter.new(canvas: HTMLCanvasElement, walls: [Wall]) -> Painter {
  backdrop = blank_canvas(canvas.width, canvas.height)
  scenery.paint(Brush(backdrop), walls)
  brush = Brush(canvas)
  Painter { brush, backdrop, stamps: Stamps(brush.scale) }
}

pub fn Painter.paint(self, scene: Playback, destination: Vector?) {
  @brush.pen.reset_transform()
  @brush.pen.draw_image(@backdrop, 0, 0)
  for venue in Venue.all { sign(@brush, scene.day.crowd, venue) }
  currents(@brush, scene)
  cues.paint_below(@brush, scene, destination)
  @guests(scene)
  cues.paint_above(@brush, scene)
  coordinator(@brush, scene)
  cues.paint_remark(@brush, scene)
}

// A venue's sign names the session that guests are attending or heading for there.
fn sign(brush: Brush, crowd: Crowd, venue: Venue) {
  if crowd.session_at(venue) is some(session) {
    scenery.sign(brush, venue, session.title, color_of(session.convention))
    brush.upright_at(venue.place(Vector(0.0, 0.6)))
    figures.prop(brush, session.convention)
  } else {
    scenery.sign(brush, venue, venue.label, "#8b9a9c")
  }
}

// The streams that would carry her glow like rivers, so a flip changes the whole map.
fn currents(brush: Brush, scene: Playback) {
  brush.on_floor()
  brush.pen.begin_path()
  for i, guest in scene.day.crowd.guests {
    if guest.ticket.convention != scene.day.showing or not guest.is_hurrying() { continue }
    head = scene.guest(i)
    tail = head - guest.velocity * 0.3
    brush.pen.move_to(tail.x, tail.y)
    brush.pen.line_to(head.x, head.y)
  }

  color = color_of(scene.day.showing)
  brush.faded(0.2, () => brush.stroke(color, 2.0))
  brush.faded(0.55, () => brush.stroke(color, 0.09))
}

fn Painter.guests(self, scene: Playback) {
  guests = scene.day.crowd.guests
  places = List.filled_by(guests.size, i => scene.guest(i))
  depths = places.map(place => @brush.pixel(place).y)
  @brush.pen.reset_transform()
  for i in List.filled_by(guests.size, index => index).sorted_by(index => depths[index]) {
    bounce = (scene.seconds() * 11.0 + F64(i)).sin().abs()
    hop = 0.12 * bounce * (0.15 + guests[i].velocity.length() / guest_pace)
    @stamps.stamp(@brush, guests[i].ticket.convention, i, places[i], hop)
  }
}

fn coordinator(brush: Brush, scene: Playback) {
  effort = min(scene.day.crowd.coordinator_velocity.length(), 1.0)
  brush.upright_at(scene.coordinator())
  figures.coordinator(brush, scene.day.showing, effort * (scene.seconds() * 14.0).sin())
}
