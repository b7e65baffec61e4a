// When the page's two canvases are painted. A new size wipes a canvas, and so does a reset of the
// browser's graphics.
import browser
import ./controls
import ./game
import ./paint/ballroom { Painter }
import ./paint/brush { Brush, sharpen }
import ./paint/diagram

// The room is painted at every frame, so its own canvas mends itself. But a reset also wipes the
// unseen canvases that the painter copies from, so each frame checks those.
pub fn animate_room(canvas: HTMLCanvasElement) {
  _ = sharpen(canvas)
  var painter = painter_for(canvas)
  loop {
    if sharpen(canvas) or not painter.is_whole() { painter = painter_for(canvas) }
    painter.paint(game.scene, controls.destination)
    _ = await Window.next_frame()
  }
}

fn painter_for(canvas: HTMLCanvasElement) -> Painter {
  painter = Painter(canvas, game.walls)
  controls.turn_to(painter.orientation())
  painter
}

// The diagram is too slow to paint at every frame, and copies from no other canvas. So it waits for
// the browser to say that there's been a reset or a resize.
pub fn show_diagram(canvas: HTMLCanvasElement, leg: Int?) {
  canvas.on_contextrestored(_ => diagram.paint(Brush(canvas), game.scene.day(), leg))
  loop {
    _ = sharpen(canvas)
    diagram.paint(Brush(canvas), game.scene.day(), leg)
    await Window.wait_for(["resize"])
  }
}
