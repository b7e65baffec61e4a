// The people. Each is drawn in centimeters, standing on the origin.
import browser
import ../schedule { Convention }
import ../vector { Vector }
import ./brush { Brush, blank_canvas, color_of, is_wiped }

const skin_tones = ["#f6d2b0", "#d9a273", "#9a6542"]

// A guest fits in a square of this many meters, with their feet at `feet`.
const stamp_size = 1.2
const feet = Vector(0.6, 0.95)

// Hundreds of guests are drawn each frame, so each kind is drawn once and then copied.
pub type Stamps { pictures: List<HTMLCanvasElement> }

pub fn Stamps.new(scale: F64) -> Stamps {
  var pictures = List<HTMLCanvasElement>()
  for convention in Convention.all {
    for skin in skin_tones { pictures.push(picture_of(convention, skin, scale)) }
  }

  Stamps { pictures }
}

pub fn Stamps.are_whole(self) -> Bool { not @pictures.any(is_wiped) }

fn picture_of(convention: Convention, skin: Str, scale: F64) -> HTMLCanvasElement {
  size = (stamp_size * scale).ceil().to_int_clamped(1, 512)
  canvas = blank_canvas(size, size)
  brush = Brush { ..Brush(canvas), scale }
  brush.upright_at(feet)
  brush.oval(0.0, 10.0, 24.0, 10.0, "#00000059")
  match convention {
    :beekeepers => beekeeper(brush, skin)
    :magicians => magician(brush, skin)
  }

  canvas
}

// The pen must have no transform.
pub fn Stamps.stamp(
  self,
  brush: Brush,
  convention: Convention,
  guest: Int,
  place: Vector,
  hop: F64,
) {
  corner = brush.pixel(place) - (feet + Vector(0.0, hop)) * brush.scale
  picture = @pictures[Int(convention) * skin_tones.size + guest % skin_tones.size]
  brush.pen.draw_image(picture, corner.x, corner.y)
}

fn beekeeper(brush: Brush, skin: Str) {
  brush.block(-22.0, -36.0, 44.0, 49.0, "#4a2f08", radius: 20.0)
  brush.block(-19.0, -33.0, 38.0, 43.0, color_of(:beekeepers), radius: 17.0)
  brush.block(-19.0, -12.0, 38.0, 7.0, "#4a2f08")
  brush.block(-18.0, -56.0, 36.0, 29.0, "#6b5a3c", radius: 9.0)
  brush.oval(0.0, -41.0, 11.0, 11.0, skin)
  brush.oval(0.0, -55.0, 26.0, 7.0, "#ffe9a8")
  brush.oval(0.0, -61.0, 14.0, 11.0, "#ffe9a8")
}

fn magician(brush: Brush, skin: Str) {
  brush.pen.line_join = :round
  brush.trace([Vector(-11.0, -33.0), Vector(-23.0, 10.0), Vector(23.0, 10.0), Vector(11.0, -33.0)])
  brush.stroke("#22123f", 6.0)
  brush.fill(color_of(:magicians))
  brush.trace([Vector(-6.0, -30.0), Vector(0.0, -6.0), Vector(6.0, -30.0)])
  brush.fill("#ffffff")
  brush.oval(0.0, -40.0, 12.0, 12.0, skin)
  brush.block(-17.0, -83.0, 34.0, 33.0, "#d9c2ff", radius: 4.0)
  brush.block(-13.0, -79.0, 26.0, 22.0, "#2a1650", radius: 2.0)
  brush.block(-27.0, -55.0, 54.0, 7.0, "#d9c2ff", radius: 3.0)
}

// She's drawn larger than the guests, and outlined, so that the eye can find her among them.
pub fn coordinator(brush: Brush, showing: Convention, stride: F64) {
  brush.oval(0.0, 14.0, 36.0, 14.0, "#00000073")
  brush.block(-17.0, -10.0 + 7.0 * stride, 13.0, 26.0, "#ffffff", radius: 6.0)
  brush.block(4.0, -10.0 - 7.0 * stride, 13.0, 26.0, "#ffffff", radius: 6.0)
  brush.block(-34.0, -70.0, 68.0, 72.0, "#ffffff", radius: 24.0)
  brush.oval(0.0, -84.0, 29.0, 29.0, "#ffffff")
  brush.oval(0.0, -112.0, 17.0, 16.0, "#ffffff")

  brush.block(-28.0, -64.0, 56.0, 60.0, "#f0483e", radius: 19.0)
  brush.oval(0.0, -112.0, 11.0, 10.0, "#2b1710")
  brush.oval(0.0, -84.0, 23.0, 23.0, "#2b1710")
  brush.oval(0.0, -78.0, 17.0, 16.0, skin_tones[1])
  brush.block(-17.0, -49.0, 34.0, 34.0, "#2b1710", radius: 7.0)
  brush.block(-13.0, -45.0, 26.0, 26.0, color_of(showing), radius: 4.0)
}

pub fn microphone(brush: Brush, color: Str) {
  brush.oval(0.0, 0.0, 20.0, 8.0, "#16100c")
  brush.block(-4.0, -50.0, 8.0, 50.0, "#cfd6d8")
  brush.block(-17.0, -88.0, 34.0, 48.0, "#16100c", radius: 17.0)
  brush.block(-13.0, -84.0, 26.0, 40.0, color, radius: 13.0)
  brush.block(-13.0, -63.0, 26.0, 5.0, "#16100c")
}

// What a convention puts on a platform to claim it.
pub fn prop(brush: Brush, convention: Convention) {
  match convention {
    :beekeepers => hive(brush)
    :magicians => rabbit_in_hat(brush)
  }
}

fn hive(brush: Brush) {
  for level, width in [84.0, 80.0, 66.0, 42.0] {
    color = if level % 2 == 0 { "#e8a825" } else { "#ffd267" }
    brush.block(-width / 2.0, 18.0 - 19.0 * F64(level), width, 22.0, color, radius: 11.0)
  }

  brush.oval(0.0, 26.0, 11.0, 12.0, "#4a2f08")
}

fn rabbit_in_hat(brush: Brush) {
  for x in [-10.0, 10.0] { brush.oval(x, -34.0, 7.0, 20.0, "#ffffff") }
  brush.oval(0.0, -10.0, 20.0, 16.0, "#ffffff")
  brush.block(-27.0, -2.0, 54.0, 46.0, "#1b0f33", radius: 6.0)
  brush.block(-27.0, 8.0, 54.0, 9.0, color_of(:magicians))
  brush.block(-42.0, -4.0, 84.0, 11.0, "#1b0f33", radius: 5.0)
}
