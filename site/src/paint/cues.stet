// The marks that tell the player where she is, where to go, and what has just happened.
import browser
import math { tau }
import ../badge
import ../day { Settled, arms_reach }
import ../playback { Playback }
import ../schedule { Convention, Session, in_seconds, ticks_per_second }
import ../vector { Vector }
import ./brush { Brush, color_of, night, sans }
import ./cards { Card }
import ./figures

const success = "#6ee7a0"
const alarm = "#ff6b5e"

// The countdown's ring is full with this many seconds left.
const ring_seconds = 20.0

// These lie on the floor, under the guests.
pub fn paint_below(brush: Brush, scene: Playback, destination: Vector?) {
  brush.on_floor()
  if destination is some(goal) {
    brush.ring(goal, 0.35, "#ffffffb0", 0.07)
    brush.disc(goal, 0.1, "#ffffffb0")
  }

  color = color_of(scene.day().showing)
  brush.faded(0.22, () => brush.disc(scene.coordinator(), badge.gap_radius - 0.3, color))
  brush.ring(scene.coordinator(), badge.gap_radius - 0.3, color, 0.08)
}

pub fn paint_above(brush: Brush, scene: Playback, cards: [Card]) {
  if scene.day().latest() is some(settled) {
    verdict(brush, settled, cards[Int(settled.venue)], scene.seconds() - seconds_at(settled.tick))
  }

  talk = scene.day().next_talk() else return
  beacon(brush, talk, scene)

  here = scene.coordinator()
  onward = scene.day().crowd.wayfinder.heading(here, talk.venue)
  brush.on_floor()
  brush.arrowhead(here + onward * 1.8, onward, 0.36, "#ffffff")
}

fn seconds_at(tick: Int) -> F64 { F64(tick) / F64(ticks_per_second) }

fn beacon(brush: Brush, talk: Session, scene: Playback) {
  place = talk.venue.microphone()
  left = seconds_at(talk.start_tick()) - scene.seconds()
  color = if left <= 4.0 { alarm } else { color_of(talk.convention) }
  pulse = (-left).floor_mod(1.0)

  brush.on_floor()
  brush.faded(0.8 * (1.0 - pulse), () => brush.ring(place, arms_reach + 2.4 * pulse, color, 0.12))
  brush.disc(place, arms_reach - 0.1, night)
  brush.ring(place, arms_reach - 0.1, "#ffffff40", 0.2)

  brush.upright_at(place)
  brush.pen.begin_path()
  brush.pen.arc(0, 0, 100, -tau / 4.0, tau * ((left / ring_seconds).clamp(0.0, 1.0) - 0.25))
  brush.stroke(color, 20.0)
  brush.write("{scene.day().seconds_left()}", 20.0, 5.0, "bold 72px {sans}", "#ffffff")
  brush.pen.translate(-44, 42)
  figures.microphone(brush, color)
}

// A reached microphone sends out rings of sound, and a missed one only gets a label.
fn verdict(brush: Brush, settled: Settled, card: Card, age: F64) {
  if age > 2.0 { return }

  brush.pen.global_alpha = min(2.0 * (2.0 - age), 1.0)

  // Unless the hotel is turned, a stage's notice goes in front of it, and the label beyond that.
  depth = if brush.orientation == :tall { 4.0 } else { 3.0 + 2.0 * card.reach().y }
  label_place = settled.venue.place(Vector(0.0, depth + 0.4 * age))
  match settled.outcome {
    :reached(spare_ticks) => {
      brush.on_floor()
      for wave in 1..=3 {
        brush.ring(settled.venue.microphone(), F64(wave) * 1.8 * age.sqrt(), success, 0.1)
      }

      tag(brush, label_place, "Live! {in_seconds(spare_ticks)} early", success)
    }
    :missed => tag(brush, label_place, "“Is this thing on?”", alarm)
  }

  brush.pen.global_alpha = 1
}

// What her colleagues say, when they're doing her no good.
pub fn paint_remark(brush: Brush, scene: Playback) {
  remark = if scene.seconds() < 2.5 {
    "You"
  } else {
    remark_for(scene.day().footing(), scene.day().showing) else return
  }

  // By the top wall there's no room for it over her head.
  down = brush.orientation.in_hotel(Vector(0.0, 1.0))
  offset = if scene.coordinator().dot(down) < 3.5 { 1.8 } else { -2.0 }
  tag(brush, scene.coordinator() + down * offset, remark, "#ffffff")
}

table remark_for(footing: badge.Footing, showing: Convention) -> Str? {
  :held_up            | :beekeepers => "How are your hives?"
  :held_up            | :magicians  => "Pick a card!"
  :swept_away         | _           => "Come with us!"
  :walking or :riding | _           => none
}

// A label, which is moved as needed to stay inside the outer walls, where it hides no sign.
fn tag(brush: Brush, place: Vector, text: Str, color: Str) {
  size = 0.6 * brush.scale
  font = "bold {size}px {sans}"
  brush.pen.reset_transform()
  half = brush.width_of(text, font) / 2.0 + 0.6 * size
  inset = half + brush.scale
  x = max(min(brush.pixel(place).x, F64(brush.pen.canvas.width) - inset), inset)
  y = max(brush.pixel(place).y, 0.85 * size + brush.scale)
  brush.block(x - half, y - 0.85 * size, 2.0 * half, 1.7 * size, color, radius: 0.85 * size)
  brush.write(text, x, y + 0.05 * size, font, night)
}
