// The canvas.
import browser
import ./game
import ./picture/painter { Painter }

fn animate(canvas: HTMLCanvasElement) {
  pen = canvas.get_context("2d") else return
  var painter = Painter(pen)
  loop {
    now = await Window.next_frame()
    painter.draw(game.canopy, now / 1000.0)
  }
}

pub view Board() {
  <canvas id="board" role="img" aria-label="The canopy" on.mount={await animate(element)}></canvas>
}
