// What each key does during play. A key ends in a call to `game`, or to `controls` if it walks her.
import widgets/shortcuts { Command }
import ./controls
import ./game
import ./vector { Vector }

pub type Shortcut = flip | go_back | pause

pub const commands: List<Command<Shortcut>> = [
  Command { id: Shortcut.flip, label: "Flip your badge", keys: "space" },
  Command { id: Shortcut.go_back, label: "Go back five seconds", keys: "backspace" },
  Command { id: Shortcut.pause, label: "Pause or resume", keys: "escape" },
]

// Keys go by their place on the keyboard, so WASD works on any layout and with Caps Lock on.
table direction_of(code: Str) -> Vector? {
  "ArrowLeft" or "KeyA"  => Vector(-1.0, 0.0)
  "ArrowRight" or "KeyD" => Vector(1.0, 0.0)
  "ArrowUp" or "KeyW"    => Vector(0.0, -1.0)
  "ArrowDown" or "KeyS"  => Vector(0.0, 1.0)
  else                   => none
}

var listener = shortcuts.Listener()

pub fn press(event: KeyEvent) {
  if game.phase != :playing { return }

  // Some players hold Shift as they walk.
  match @listener.press(KeyEvent { ..event, shift: false }, commands) {
    none => walk(event)
    some(_) if event.repeat => return
    some(:flip) => game.flip_badge()
    some(:go_back) => game.go_back()
    some(:pause) => game.pause()
  }
}

fn walk(event: KeyEvent) {
  direction = direction_of(event.code) else return
  if event.ctrl or event.meta or event.alt { return }
  event.prevent_default()
  controls.hold_key(event.code, direction)
}

pub fn release(event: KeyEvent) {
  // Some browsers click the focused button when Space comes up, which would flip the badge back.
  if game.phase == :playing and event.code == "Space" { event.prevent_default() }
  controls.release_key(event.code)
}
