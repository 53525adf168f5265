// The panel beside the tray, which chooses what's in the player's hand.
import icons { Icon }
import ../hands { Tool }

pub view Controls() {
  <aside aria-label="Controls"><Tools/></aside>
}

view Tools() {
  <section>
    <h2 id="tools">"In your hand"</h2>
    <div class="choices tools" role="group" aria-labelledby="tools">
      for tool in Tool.all {
        <button aria-pressed={hands.tool == tool} on.click={hands.pick_up(tool)}>
          match tool {
            :mallet => <Icon name={icons.gavel}/>
            :jug => <Icon name={icons.amphora}/>
            :siphon => <Icon name={icons.corner_right_down}/>
            :move => <Icon name={icons.move}/>
          }
          {tool.label}
        </button>
      }
    </div>
  </section>
}
