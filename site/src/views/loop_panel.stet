// The loop's buttons, and what it's doing.
import icons { Icon }
import ../looping
import ../session

type State = empty | waiting | recording | playing | paused

live has_loop = not session.looper.layers.is_empty()
live seconds = (F64(session.looper.length) / 1000.0).to_fixed(1)

live state: State = match session.looper.recording {
  :waiting => :waiting
  :running(_) => :recording
  :off if not @has_loop => :empty
  :off => if session.looper.is_running { :playing } else { :paused }
}

pub view LoopPanel() {
  <section id="loop" class="loop-{@state.name}" aria-label="Loop" tabindex="-1">
    <div class="buttons">
      <button
        class="record"
        aria-pressed={@state is :waiting | :recording}
        aria-keyshortcuts="L"
        on.click={looping.record()}
      >
        <Icon name={icons.circle}/>"Record"
      </button>
      <button
        aria-keyshortcuts="K"
        disabled={not @has_loop and @state != :recording}
        on.click={session.pause_or_play()}
      >
        if session.looper.is_running {
          <Icon name={icons.pause}/>"Pause"
        } else {
          <Icon name={icons.repeat}/>"Play loop"
        }
      </button>
    </div>
    <p role="status">
      match @state {
        :empty => "Record a phrase, and it goes round."
        :waiting => "Waiting for your first blow or tilt…"
        :recording if @has_loop => "Recording a layer, for one round."
        :recording => "Recording. Press again to close the loop."
        :playing => "Playing a loop of {@seconds} seconds."
        :paused => "Paused. The loop lasts {@seconds} seconds."
      }
    </p>
  </section>
}
