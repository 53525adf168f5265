// Where all the water is, and how far the chord has wandered.
import icons { Icon }
import ../reading
import ../state/keep_chord
import ../state/session

pub view Ledger() {
  live tray = session.instrument.tray
  live drift = reading.widest_drift(@tray)
  live is_as_tuned = @tray.is_as_tuned()

  <footer>
    <div class="row">
      <p id="ledger">
        <span><b>{@tray.in_bowls().with_commas()}</b>" in bowls"</span>
        <span>" + "<b class="air">{@tray.in_air().with_commas()}</b>" in the air"</span>
        <span>" + "<b>{@tray.puddle.with_commas()}</b>" on the tray"</span>
        <span>" = "<b>"{@tray.total.with_commas()} ml"</b></span>
      </p>
      <button class="small" disabled={@tray.puddle == 0} on.click={session.mop()}>
        <Icon name={icons.brush_cleaning}/>"Mop the tray"
      </button>
    </div>
    <div class="row">
      <p id="drift">
        if @is_as_tuned {
          "Every bowl is as you tuned it"
        } else {
          "Wandered by up to "<b>"{@drift}¢"</b>
        }
      </p>
      <div class="row pair">
        <button
          class="small"
          aria-keyshortcuts="C"
          data-tip="Make this chord your tuning"
          data-tip-keys="C"
          disabled={@is_as_tuned}
          on.click={keep_chord.keep_and_offer_undo()}
        >
          <Icon name={icons.pin}/>"Keep"
        </button>
        <button
          class="small"
          class.primary={@drift >= 10}
          data-tip="Go back to your tuning"
          data-tip-keys="R"
          disabled={@is_as_tuned}
          on.click={session.retune()}
        >
          <Icon name={icons.rotate_ccw}/>"Retune"
        </button>
      </div>
    </div>
  </footer>
}
