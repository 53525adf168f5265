// A card for each bowl, which reads its note and tunes it.
import icons { Icon }
import widgets/floating
import widgets/menus
import ../chords
import ../colors
import ../notes
import ../reading { Reading }
import ../sizes { BowlSize }
import ../state/bowl_roster
import ../state/session
import ../tray
import ./slider { Slider }

pub view Cards() {
  <ul id="cards" class="cards" aria-label="Bowls" tabindex="-1">
    for bowl in session.readings { <Card bowl={bowl}/> }
    if session.readings.size < tray.max_bowls { <AddBowl/> }
  </ul>
}

view Card(bowl: Reading) {
  live is_ringing = (session.instrument.ringing.get(bowl.seat)?.strength else 0.0) > 0.1

  number = bowl.seat + 1

  <li class.ringing={@is_ringing} style.--hue={colors.hue(bowl.seat)}>
    <button
      class="plain strike"
      aria-label="Strike bowl {number}"
      on.click={session.strike_by_hand(bowl.seat)}
    >
      <kbd>"{number}"</kbd>
      <strong>{notes.name(bowl.note)}</strong>
      <span class="cents" class.off={bowl.cents.abs() > 5}>{bowl.cents_text()}</span>
    </button>
    <button
      class="ghost icon small remove"
      aria-label="Take away bowl {number}"
      data-tip="Take it away"
      on.click={bowl_roster.take_away(bowl.seat)}
    >
      <Icon name={icons.x}/>
    </button>
    <div class="tuner">
      <button
        class="ghost icon small"
        aria-label="Raise bowl {number} to the next note"
        data-tip="Less water, for the next note up"
        disabled={bowl.water == 0}
        on.click={session.step_note(bowl.seat, :higher)}
      >
        <Icon name={icons.minus}/>
      </button>
      <Slider
        aria-label="Water in bowl {number}"
        aria-valuetext="{bowl.water} milliliters, {notes.name(bowl.note)}"
        min="0"
        max={bowl.size.capacity}
        level={bowl.water}
        on.set={session.fill_to(bowl.seat, value)}
      />
      <button
        class="ghost icon small"
        aria-label="Lower bowl {number} to the next note"
        data-tip="More water, for the next note down"
        disabled={bowl.water == bowl.size.capacity}
        on.click={session.step_note(bowl.seat, :lower)}
      >
        <Icon name={icons.plus}/>
      </button>
    </div>
    <p>
      <span class="water">"{bowl.water.with_commas()} ml"</span>
      <span class="rate">"sloshes {bowl.sloshes_a_minute}/min"</span>
    </p>
  </li>
}

view AddBowl() {
  <li class="add">
    <menus.Menu class="ghost" placement={floating.Placement { side: :top }}>
      view label() { <Icon name={icons.plus}/>"Add a bowl" }
      for size in BowlSize.all {
        <menus.MenuItem on.click={add(size, value)}>
          "{size.centimeters()} cm, tuned to {notes.name(chords.usual_note(size))}"
        </menus.MenuItem>
      }
    </menus.Menu>
  </li>
}

// The menu's button would keep the arrow keys, which only someone who chose by keys would want.
fn add(size: BowlSize, how: menus.PickedWith) {
  bowl_roster.add(size)
  if how == :pointer { Window.focus("cards") }
}
