// Explains the instrument.
import widgets/dialog
import widgets/shortcuts
import ../input/keyboard

pub view Help(on.close) {
  <dialog.Dialog class="help" aria-labelledby="help" on.close={on.close()}>
    <h2 id="help" tabindex="-1" autofocus>"Why the bowls wobble"</h2>
    <p>
      "Water weighs down a bowl’s wall, so the more you pour, the lower it sings. Tilt the tray, and the water climbs one side and weighs on it more. The note sags, and splits into two tones that beat against each other."
    </p>
    <p>
      "Every bowl sloshes at its own rate. Rock in time with one and it spills, going sharp while any neighbor that catches the water goes flat. Retune puts each bowl back as you left it. Keep makes the chord as it stands your tuning, so that Retune goes back there instead. A cent, ¢, is a hundredth of a semitone."
    </p>
    <h3>"Loop what you play"</h3>
    <p>
      "Record waits for your first blow or tilt. Press it again, and what you played goes round, for 1 to 30 seconds a time. The loop strikes the real bowls and tilts the real tray, so it follows as you pour, and it can spill. A tilt that you hold overrides it."
    </p>
    <p>
      "Press Record once more to add a layer, which closes after one round. There can be four, of 100 blows each. A layer’s strip has a dot for each blow and a blue band for each tilt, and buttons to mute or remove it. The loop is saved and linked with your tray, and plays on when you choose a chord."
    </p>
    <h3>"Things to try"</h3>
    <ul>
      <li>"Press a bowl and drag at once, to strike it and bend its note in one move."</li>
      <li>"Tilt the tray just a little and hold it there, to hear the slowest beats."</li>
      <li>"Choose “All on one note”, and swirl it until the bowls fall out with each other."</li>
    </ul>
    <div class="wide-only">
      <h3>"Keys"</h3>
      <p>
        <kbd>"1"</kbd>" to "<kbd>"7"</kbd>" strike the bowls, and the arrow keys tilt the tray."
        " With Move in your hand, press a bowl’s number, and the arrows move that bowl."
        " Hold "<kbd>"Shift"</kbd>" to do either by just a little."
        " "<kbd>"Tab"</kbd>" reaches each layer’s buttons, and "<kbd>"F8"</kbd>" reaches Undo."
      </p>
      <shortcuts.Sheet class="keys" commands={keyboard.general}/>
    </div>
    <footer><button class="primary" on.click={on.close()}>"Back to the bowls"</button></footer>
  </dialog.Dialog>
}
