// The picture of the tray, which is also where it's played.
import browser
import ../hands
import ../paint/brush
import ../paint/scene
import ../session

// A hidden tab gets no frames, so a longer gap than this counts as this long.
const longest_frame = 0.25

fn animate(canvas: HTMLCanvasElement) {
  pen = canvas.get_context("2d") else return
  var last_frame = await Window.next_frame()
  loop {
    (width, height) = brush.start_frame(canvas, pen)
    scene.draw(pen, width, height, session.instrument)

    now = await Window.next_frame()
    session.advance(((now - last_frame) / 1000.0).clamp(0.0, longest_frame), hands.tilt)
    last_frame = now
  }
}

pub view Stage() {
  <canvas
    id="tray"
    role="img"
    aria-label="The tray"
    on.mount={await animate(element)}
    on.pointerdown={hands.press(event)}
    on.pointermove={hands.move(event)}
    on.pointerup={hands.lift(event)}
    on.pointercancel={hands.lift(event)}
  ></canvas>
}
