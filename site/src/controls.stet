// Which way the player is asking the coordinator to walk.
import ./course { Course }
import ./hotel
import ./vector { Vector }
import ./walls { Point, Wall }

// Keys go by their place on the keyboard, so WASD works on any layout and with Caps Lock on.
table direction_of(code: Str) -> Vector? {
  "ArrowLeft" or "KeyA"  => Vector(-1.0, 0.0)
  "ArrowRight" or "KeyD" => Vector(1.0, 0.0)
  "ArrowUp" or "KeyW"    => Vector(0.0, -1.0)
  "ArrowDown" or "KeyS"  => Vector(0.0, 1.0)
  else                   => none
}

var held_keys = Set<Text>()
var held_pointers = Set<Int>()
var is_turned = false
var course: Course? = none

pub live destination = @course.map(chosen => Vector.of(chosen.destination))

// On a tall screen the hotel is drawn with its axes swapped, so input has to be swapped back.
pub fn set_turned(turned: Bool) { @is_turned = turned }

fn in_hotel(on_screen: Vector) -> Vector {
  if @is_turned { on_screen.swapped() } else { on_screen }
}

pub fn press_key(event: KeyEvent) {
  if direction_of(event.code) is none or event.ctrl or event.meta or event.alt { return }
  event.prevent_default()
  @held_keys.add(event.code)
  @course = none
}

pub fn release_key(event: KeyEvent) { @held_keys.swap_remove(event.code) }

pub fn press_pointer(event: PointerEvent, walls: [Wall]) {
  if event.button != 0 { return }
  @held_pointers.add(event.id)
  move_pointer(event, walls)
}

pub fn move_pointer(event: PointerEvent, walls: [Wall]) {
  if not @held_pointers.has(event.id) { return }
  pressed = in_hotel(Vector(event.x, event.y)) * (hotel.width / max(event.width, event.height))
  @course = Course(walls, pressed.to_point())
}

pub fn release_pointer(event: PointerEvent) { @held_pointers.swap_remove(event.id) }

pub fn forget_destination() { @course = none }

pub fn release_all() {
  @held_keys = Set<Text>()
  @held_pointers = Set<Int>()
  @course = none
}

// Once she has arrived, the destination is forgotten, so that she doesn't fight a stream to get
// back.
pub fn steer_from(place: Point) -> Vector {
  if @course is some(course) {
    if course.heading(place) is some(onward) { return onward }
    if @held_pointers.is_empty() { @course = none }
  }

  var heading = Vector {}
  for code in @held_keys {
    if direction_of(code) is some(direction) { heading += direction }
  }

  in_hotel(heading).with_length(1.0)
}
