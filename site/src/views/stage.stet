// The picture of the tray, which is also where it's played, and the score beside it.
import browser
import ../input/keyboard
import ../input/pointers
import ../input/tools
import ../paint/easel
import ../paint/scene
import ../paint/score_picture
import ../sound/speaker
import ../state/session

pub view Stage() {
  <section class="stage">
    <canvas
      id="tray"
      class.over-bowl={pointers.is_over_bowl}
      role="img"
      aria-label="The tray"
      tabindex="-1"
      on.mount={await paint_tray(element)}
      on.pointerdown={pointers.press(event)}
      on.pointermove={pointers.move(event, keyboard.tilt)}
      on.pointerup={pointers.lift(event)}
      on.pointercancel={pointers.lift(event)}
      on.contextmenu={event.prevent_default()}
    ></canvas>
    <p class="hint" role="status">
      if speaker.is_unavailable {
        "This browser can’t make the sound here. It needs Web Audio, and an https address."
      } else if session.readings.is_empty() {
        "The tray is empty. Add a bowl, or choose a chord."
      } else if tools.keyed_bowl is some(seat) {
        "The arrow keys move bowl {seat + 1}. Press M to put it down."
      } else {
        {tools.tool.hint}
      }
    </p>
  </section>
}

fn paint_tray(canvas: HTMLCanvasElement) {
  await easel.keep_painting(
    canvas,
    () => (session.instrument, pointers.flows),
    (pen, width, height, (instrument, flows)) => scene.draw(pen, width, height, instrument, flows),
  )
}

pub view ScoreSheet() {
  <figure class="score">
    <div>
      <canvas
        id="score"
        role="img"
        aria-label="Each bowl's two tones, over the last five seconds"
        on.mount={await paint_score(element)}
      ></canvas>
    </div>
    <figcaption>"Each note is two tones. The further they part, the faster they beat."</figcaption>
  </figure>
}

fn paint_score(canvas: HTMLCanvasElement) {
  await easel.keep_painting(
    canvas,
    () => (session.score, session.instrument.tray),
    (pen, width, height, (score, tray)) => score_picture.draw(pen, width, height, score, tray),
  )
}
