// The page.
import browser
import ./chords { Chord }
import ./paint/brush
import ./paint/scene
import ./vector { Vector }

var tray = Chord.major.tray()

fn paint(canvas: HTMLCanvasElement) {
  pen = canvas.get_context("2d") else return
  loop {
    _ = await Window.next_frame()
    (width, height) = brush.start_frame(canvas, pen)
    scene.draw(pen, width, height, @tray, Vector {})
  }
}

view Page() {
  <main class="dark">
    <canvas id="tray" role="img" aria-label="The tray" on.mount={await paint(element)}></canvas>
  </main>
}
