// A canvas's pen, and how the hotel is fitted to that canvas.
import browser
import math { tau }
import ../hotel
import ../orientation { Orientation }
import ../schedule { Convention }
import ../vector { Vector, meters }
import ../walls { Wall }

pub const serif = "Georgia, 'Liberation Serif', serif"
pub const sans = "system-ui, 'Liberation Sans', sans-serif"

// style.css has these three colors as well.
pub const night = "#0a161c"

pub table color_of(convention: Convention) -> Str {
  :beekeepers => "#ffc233"
  :magicians  => "#b98cff"
}

// `scale` is in pixels to a meter.
pub data Brush { pen: CanvasRenderingContext2D, scale: F64, orientation: Orientation }

pub fn Brush.new(canvas: HTMLCanvasElement) -> Brush {
  Brush {
    pen: canvas.get_context("2d") else panic("this browser can't draw on a canvas"),
    scale: F64(max(canvas.width, canvas.height)) / hotel.width,
    orientation: Orientation.of(canvas.width, canvas.height),
  }
}

pub fn blank_canvas(width: Int, height: Int) -> HTMLCanvasElement {
  canvas = document.create_element("canvas")
  canvas.width = width
  canvas.height = height
  Brush(canvas).pen.direction = :ltr
  canvas
}

// Whether the browser has wiped a canvas from `blank_canvas`, as it does when it resets its
// graphics. That resets the pen too, so it shows in a setting that nothing else touches. A listener
// would keep every canvas in memory for as long as the painting went on.
pub fn is_wiped(canvas: HTMLCanvasElement) -> Bool { Brush(canvas).pen.direction != :ltr }

// Gives a canvas as many pixels as it covers on the screen. Returns true if that wiped it.
pub fn sharpen(canvas: HTMLCanvasElement) -> Bool {
  ratio = min(window.device_pixel_ratio, 2.0)
  width = (F64(canvas.client_width) * ratio).to_int_clamped(1, 8192)
  height = (F64(canvas.client_height) * ratio).to_int_clamped(1, 8192)
  if canvas.width == width and canvas.height == height { return false }

  canvas.width = width
  canvas.height = height
  true
}

pub fn Brush.pixel(self, place: Vector) -> Vector { @orientation.on_screen(place) * @scale }

// From now on the pen draws flat on the floor, in meters.
pub fn Brush.on_floor(self) {
  (east, south) = (@pixel(Vector(1.0, 0.0)), @pixel(Vector(0.0, 1.0)))
  @pen.set_transform(east.x, east.y, south.x, south.y, 0, 0)
  @pen.line_cap = :round
  @pen.line_join = :round
}

// From now on the pen draws the right way up, in centimeters from `place`.
pub fn Brush.upright_at(self, place: Vector) {
  origin = @pixel(place)
  @pen.set_transform(@scale / 100.0, 0, 0, @scale / 100.0, origin.x, origin.y)
}

pub fn Brush.fill(self, color: Str) {
  @pen.fill_style = color
  @pen.fill()
}

pub fn Brush.stroke(self, color: Str, width: F64) {
  @pen.stroke_style = color
  @pen.line_width = width
  @pen.stroke()
}

pub fn Brush.faded(self, opacity: F64, draw: fn()) {
  @pen.global_alpha = opacity
  draw()
  @pen.global_alpha = 1
}

pub fn Brush.oval(self, x: F64, y: F64, across: F64, down: F64, color: Str) {
  @pen.begin_path()
  @pen.ellipse(x, y, across, down, 0, 0, tau)
  @fill(color)
}

pub fn Brush.disc(self, center: Vector, radius: F64, color: Str) {
  @oval(center.x, center.y, radius, radius, color)
}

pub fn Brush.ring(self, center: Vector, radius: F64, color: Str, width: F64) {
  @pen.begin_path()
  @pen.arc(center.x, center.y, radius, 0, tau)
  @stroke(color, width)
}

pub fn Brush.block(self, x: F64, y: F64, width: F64, height: F64, color: Str, radius: F64 = 0.0) {
  @pen.begin_path()
  @pen.round_rect(x, y, width, height, radius)
  @fill(color)
}

pub fn Brush.wall(self, wall: Wall, color: Str) {
  (left, top) = (meters(wall.left), meters(wall.top))
  @block(left, top, meters(wall.right) - left, meters(wall.bottom) - top, color)
}

// Begins a path through these points, to be filled or stroked.
pub fn Brush.trace(self, points: [Vector]) {
  @pen.begin_path()
  for point in points { @pen.line_to(point.x, point.y) }
}

pub fn Brush.arrowhead(self, center: Vector, direction: Vector, size: F64, color: Str) {
  ahead = direction.with_length(size)
  side = ahead.rightward() * 0.8
  @trace([center + ahead, center - ahead + side, center - ahead * 0.4, center - ahead - side])
  @fill(color)
}

pub fn Brush.width_of(self, text: Str, font: Str) -> F64 {
  @pen.font = font
  @pen.measure_text(text).width
}

// Writes text that's centered on a point.
pub fn Brush.write(
  self,
  text: Str,
  x: F64,
  y: F64,
  font: Str,
  color: Str,
  max_width: F64 = 9999.0,
) {
  @pen.font = font
  @pen.text_align = :center
  @pen.text_baseline = :middle
  @pen.fill_style = color
  @pen.fill_text(text, x, y, max_width: max_width)
}
