// The canvas that the game is played on.
import browser
import ./game
import ./paint/ballroom { Painter }
import ./paint/brush { sharpen }

fn keep_painting(canvas: HTMLCanvasElement) {
  _ = sharpen(canvas)
  var painter = Painter(canvas, game.scene.day.crowd.floor.walls)
  loop {
    if sharpen(canvas) { painter = Painter(canvas, game.scene.day.crowd.floor.walls) }
    painter.paint(game.scene)
    _ = await Window.next_frame()
  }
}

pub view Stage() {
  <canvas
    key={game.weekday}
    role="img"
    aria-label="The ballroom"
    on.mount={await keep_painting(element)}
  ></canvas>
}
