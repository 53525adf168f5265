// The panel beside the tray, which chooses what's in the player's hand and how the tray moves.
import icons { Icon }
import ../colors
import ../input/tools { Tool }
import ../state/performer
import ../state/session
import ../swing { Pattern }
import ./slider { Slider }

// The speeds on offer, in swings a minute, cover every bowl's own rate.
const slowest = 40
const fastest = 100

pub view Controls() {
  <aside aria-label="Controls">
    <Playing/>
    <Tools/>
    <Swaying/>
  </aside>
}

view Tools() {
  <section>
    <h2 id="tools">"In your hand"</h2>
    <div class="choices tools" role="group" aria-labelledby="tools">
      for tool in Tool.all {
        <button aria-pressed={tools.tool == tool} on.click={tools.pick_up(tool)}>
          match tool {
            :mallet => <Icon name={icons.gavel}/>
            :jug => <Icon name={icons.amphora}/>
            :siphon => <Icon name={icons.corner_right_down}/>
            :move => <Icon name={icons.move}/>
          }
          {tool.label}
        </button>
      }
    </div>
  </section>
}

view Playing() {
  <section class="playing">
    <button class="primary" on.click={performer.toggle()}>
      if performer.is_playing {
        <Icon name={icons.square}/>"Stop"
      } else {
        <Icon name={icons.play}/>"Play for me"
      }
    </button>
    <button on.click={performer.strike_all(:player)}>
      <Icon name={icons.music}/>"Strike them all"
    </button>
  </section>
}

view Swaying() {
  live sway = session.sway

  <section class="swaying">
    <h2 id="sway">"The tray"</h2>
    <div class="choices" role="group" aria-labelledby="sway">
      for pattern in Pattern.all {
        <button aria-pressed={@sway.pattern == pattern} on.click={session.set_pattern(pattern)}>
          match pattern {
            :still => <Icon name={icons.equal}/>
            :rock => <Icon name={icons.move_horizontal}/>
            :swirl => <Icon name={icons.rotate_cw}/>
          }
          {pattern.label}
        </button>
      }
    </div>
    <label>
      <span>"Strength"<output>"{@sway.strength}%"</output></span>
      <Slider
        aria-label="Strength"
        min="10"
        max="100"
        level={@sway.strength}
        on.set={session.set_sway(@sway.per_minute, value)}
      />
    </label>
    <label>
      <span>"Speed"<output>"{@sway.per_minute}/min"</output></span>
      <Slider
        aria-label="Speed"
        min={slowest}
        max={fastest}
        level={@sway.per_minute}
        on.set={session.set_sway(value, @sway.strength)}
      />
      <Rates/>
    </label>
    <small>"Each dot is a bowl’s own rate. Match it to make that bowl spill."</small>
  </section>
}

view Rates() {
  <div class="rates">
    for bowl in session.readings {
      <i
        style.--hue={colors.hue(bowl.seat)}
        style.left="{100 * (bowl.sloshes_a_minute - slowest) / (fastest - slowest)}%"
      ></i>
    }
  </div>
}
