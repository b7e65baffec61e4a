// The canvas that the game is played on, and what a press on it does. The right mouse button flips
// the badge. A finger or the left button steers, by way of `controls`.
import browser
import ./buttons { left_button, right_button }
import ./controls
import ./game
import ./hotel
import ./painting { animate_room }
import ./vector { Vector }

// What a finger or the left button has done.
type Gesture = press | drag | release

fn steer(gesture: Gesture, event: PointerEvent) {
  place = Vector(event.x, event.y) * (hotel.width / max(event.width, event.height))
  match gesture {
    :press => if game.phase == :playing { controls.hold_pointer(event.id, place, game.walls) }
    :drag => controls.drag_pointer(event.id, place, game.walls)
    :release => controls.release_pointer(event.id)
  }
}

// While one mouse button is down, a browser reports another's press or release as a move that names
// that button.
fn gesture_of(move: PointerEvent) -> Gesture {
  if move.button != left_button { :drag } else if is_left_down(move) { :press } else { :release }
}

fn is_left_down(event: PointerEvent) -> Bool {
  mouse = browser.event_of(event.handle)?.as<MouseEvent>() else panic("not a pointer's event")
  (mouse.buttons & 1) != 0
}

pub view Stage() {
  <canvas
    key={game.occasion}
    role="img"
    aria-label="The ballroom"
    on.mount={await animate_room(element)}
    on.pointerdown={if event.button == left_button { steer(:press, event) }}
    on.pointermove={steer(gesture_of(event), event)}
    on.pointerup={steer(:release, event)}
    on.pointercancel={controls.release_all()}
    on.mousedown={if event.button == right_button { game.flip_badge() }}
    on.contextmenu={event.prevent_default()}
  ></canvas>
}
