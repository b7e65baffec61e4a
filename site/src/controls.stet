// Which way the player is asking the coordinator to walk. `keys` and `stage` say what's held, and
// `game` asks at each tick. They give directions and places in meters across and down the screen.
import ./course { Course }
import ./orientation { Orientation }
import ./vector { Vector }
import ./walls { Point, Wall }

var held_keys = Map<Text, Vector>()
var held_pointers = Set<Int>()
var orientation = Orientation.wide
var course: Course? = none

pub live destination = @course.map(chosen => Vector.of(chosen.destination))

// The controls turn with the picture.
pub fn turn_to(painted: Orientation) { @orientation = painted }

pub fn hold_key(code: Str, direction: Vector) {
  @held_keys[code] = direction
  @course = none
}

pub fn release_key(code: Str) { _ = @held_keys.swap_remove(code) }

pub fn hold_pointer(id: Int, place: Vector, walls: [Wall]) {
  @held_pointers.add(id)
  drag_pointer(id, place, walls)
}

// A pointer that isn't held is only passing over.
pub fn drag_pointer(id: Int, place: Vector, walls: [Wall]) {
  if @held_pointers.has(id) {
    @course = Course(walls, @orientation.in_hotel(place).to_point())
  }
}

pub fn release_pointer(id: Int) { @held_pointers.swap_remove(id) }

pub fn forget_destination() { @course = none }

pub fn release_all() {
  @held_keys = Map<Text, Vector>()
  @held_pointers = Set<Int>()
  @course = none
}

// Once she has arrived, the destination is forgotten, so that she doesn't fight a stream to get
// back.
pub fn steer_from(place: Point) -> Vector {
  if @course is some(course) {
    if course.heading(place) is some(onward) { return onward }
    if @held_pointers.is_empty() { @course = none }
  }

  var heading = Vector {}
  for _, direction in @held_keys { heading += direction }
  @orientation.in_hotel(heading).with_length(1.0)
}
