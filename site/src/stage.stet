// The canvas that the game is played on.
import browser
import ./controls
import ./game
import ./paint/ballroom { Painter }
import ./paint/brush { sharpen }

const right_button = 2

fn keep_painting(canvas: HTMLCanvasElement) {
  _ = sharpen(canvas)
  var painter = Painter(canvas, game.walls)
  loop {
    if sharpen(canvas) or not painter.is_whole() { painter = Painter(canvas, game.walls) }
    controls.set_turned(canvas.height > canvas.width)
    painter.paint(game.scene, controls.destination)
    _ = await Window.next_frame()
  }
}

pub view Stage() {
  <canvas
    key={game.occasion}
    role="img"
    aria-label="The ballroom"
    on.mount={await keep_painting(element)}
    on.pointerdown={if game.phase == :playing { controls.press_pointer(event, game.walls) }}
    on.pointermove={controls.move_pointer(event, game.walls)}
    on.pointerup={controls.release_pointer(event)}
    on.pointercancel={controls.release_all()}
    on.mousedown={if event.button == right_button { game.flip_badge() }}
    on.contextmenu={event.prevent_default()}
  ></canvas>
}
