// The canvas that the game is played on.
import browser
import ./controls
import ./game
import ./paint/ballroom { Painter }
import ./paint/brush { sharpen }

const left_button = 0
const right_button = 2

fn keep_painting(canvas: HTMLCanvasElement) {
  _ = sharpen(canvas)
  var painter = Painter(canvas, game.walls)
  loop {
    if sharpen(canvas) or not painter.is_whole() { painter = Painter(canvas, game.walls) }
    controls.set_turned(canvas.height > canvas.width)
    painter.paint(game.scene, controls.destination)
    _ = await Window.next_frame()
  }
}

fn press_pointer(event: PointerEvent) {
  if game.phase == :playing { controls.press_pointer(event, game.walls) }
}

// While one button is down, another's press or release comes as a move that names it.
fn move_pointer(event: PointerEvent) {
  if event.button != left_button {
    controls.move_pointer(event, game.walls)
  } else if is_left_down(event) {
    press_pointer(event)
  } else {
    controls.release_pointer(event)
  }
}

fn is_left_down(event: PointerEvent) -> Bool {
  mouse = browser.event_of(event.handle)?.as<MouseEvent>() else panic("not a pointer's event")
  (mouse.buttons & 1) != 0
}

pub view Stage() {
  <canvas
    key={game.occasion}
    role="img"
    aria-label="The ballroom"
    on.mount={await keep_painting(element)}
    on.pointerdown={press_pointer(event)}
    on.pointermove={move_pointer(event)}
    on.pointerup={controls.release_pointer(event)}
    on.pointercancel={controls.release_all()}
    on.mousedown={if event.button == right_button { game.flip_badge() }}
    on.contextmenu={event.prevent_default()}
  ></canvas>
}
