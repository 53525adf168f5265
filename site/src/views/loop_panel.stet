// The loop's buttons, and what it's doing.
import icons { Icon }
import ../layer { Layer }
import ../state/layer_removal
import ../state/loop_limits
import ../state/session
import ./strip { Strip }

type State = empty | waiting | recording | playing | paused

live layers = session.looper.layers
live has_loop = not @layers.is_empty()
live length = session.looper.length

live draft: Layer? = if session.looper.recording is :running(running) {
  running.layer
} else {
  none
}

live seconds = (F64(@length) / 1000.0).to_fixed(1)

live state: State = match session.looper.recording {
  :waiting => :waiting
  :running(_) => :recording
  :off if not @has_loop => :empty
  :off => if session.looper.is_running { :playing } else { :paused }
}

pub view LoopPanel() {
  <section id="loop" class="loop-{@state.name}" aria-label="Loop" tabindex="-1">
    <div class="buttons">
      <button
        class="record"
        aria-pressed={@state is :waiting | :recording}
        aria-keyshortcuts="L"
        on.click={loop_limits.record_if_room()}
      >
        <Icon name={icons.circle}/>"Record"
      </button>
      <button
        aria-keyshortcuts="K"
        disabled={not @has_loop and @state != :recording}
        on.click={session.pause_or_play()}
      >
        if session.looper.is_running {
          <Icon name={icons.pause}/>"Pause"
        } else {
          <Icon name={icons.repeat}/>"Play loop"
        }
      </button>
    </div>
    <p role="status">
      match @state {
        :empty => "Record a phrase, and it goes round."
        :waiting => "Waiting for your first blow or tilt…"
        :recording if @has_loop => "Recording a layer, for one round."
        :recording => "Recording. Press again to close the loop."
        :playing => "Playing a loop of {@seconds} seconds."
        :paused => "Paused. The loop lasts {@seconds} seconds."
      }
    </p>
    <ol aria-label="Layers">
      for index, layer in @layers key index { <LayerRow index={index} layer={layer}/> }
      if @draft is some(draft) {
        <li class="draft">
          <span>"{@layers.size + 1}"</span>
          <Strip name="New layer" shown={draft} length={@length}/>
        </li>
      }
    </ol>
  </section>
}

view LayerRow(index: Size, layer: Layer) {
  number = index + 1

  <li class.silent={layer.is_muted}>
    <span>"{number}"</span>
    <Strip name="Layer {number}" shown={layer} length={@length}/>
    <button
      class="ghost icon small"
      aria-label="Mute layer {number}"
      aria-pressed={layer.is_muted}
      data-tip={if layer.is_muted { "Unmute it" } else { "Mute it" }}
      on.click={session.toggle_mute(index)}
    >
      <Icon name={if layer.is_muted { icons.volume_x } else { icons.volume_2 }}/>
    </button>
    <button
      class="ghost icon small"
      aria-label="Remove layer {number}"
      data-tip="Remove it"
      on.click={layer_removal.remove(index)}
    >
      <Icon name={icons.x}/>
    </button>
  </li>
}
