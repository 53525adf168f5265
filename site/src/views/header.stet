// The title, and what applies to the whole tray.
import icons { Icon }
import widgets/menus
import ../chords { Chord }
import ../input/keyboard
import ../notes
import ../reading
import ../setup
import ../state/autosave
import ../state/current
import ../state/links
import ../state/performer
import ../state/replacing
import ../state/session { TrayLoop }
import ../state/stored_shelf
import ../tray { Tray }

pub view Header() {
  <header>
    <h1>"A Choir of Sloshing Bowls"</h1>
    <menus.Select id="chord" aria-label="Chord">
      view label() { {current.chord?.label else "Your own tuning"} }
      for chord in Chord.all {
        <menus.Option
          selected={current.chord == chord and not stored_shelf.trays.has(current.text)}
          on.click={choose(chord.tray(), :goes_on, value)}
        >
          {chord.label}
        </menus.Option>
      }
      <ShelvedTrays/>
    </menus.Select>
    <button
      class="ghost icon"
      aria-label="Copy a link to this tray"
      data-tip="Copy a link to this tray"
      on.click={links.share()}
    >
      <Icon name={icons.link}/>
    </button>
    <button
      class="ghost icon"
      aria-label="Help"
      data-tip="Help"
      data-tip-keys="?"
      on.click={keyboard.show_help(true)}
    >
      <Icon name={icons.circle_question_mark}/>
    </button>
  </header>
}

view ShelvedTrays() {
  for i, text in stored_shelf.trays.reversed() key text {
    shelved = setup.read_back(text) else continue
    names = reading.readings(shelved.tray).map(bowl => notes.name(bowl.note))
    <menus.Option
      selected={text == current.text}
      on.click={choose(shelved.tray, :own(shelved.looped), value)}
    >
      "Tuning {stored_shelf.trays.size - i}: {if names.is_empty() { "no bowls" } else { names.join(" ") }}"
      if shelved.looped is not none { ", with a loop" }
    </menus.Option>
  }
}

fn choose(chosen: Tray, tray_loop: TrayLoop, how: menus.PickedWith) {
  replacing.swap_and_offer_undo(chosen, tray_loop)
  autosave.save_choice()
  performer.strike_all(:page)

  // The menu's button would keep the arrow keys, which only someone who chose by keys would want.
  if how == :pointer { Window.focus("tray") }
}
