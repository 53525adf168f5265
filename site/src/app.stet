// The page.
import site
import widgets/toasts
import widgets/tooltips
import ./input/held_tilt
import ./input/keyboard
import ./input/pointers
import ./instrument { Instrument }
import ./looper { Looper }
import ./paint/scene
import ./sound/speaker
import ./state/autosave
import ./state/keep_chord
import ./state/layer_removal
import ./state/links
import ./state/replacing
import ./state/session
import ./swing { Swing }
import ./tray { Tray }
import ./views/cards { Cards }
import ./views/controls { Controls }
import ./views/header { Header }
import ./views/help { Help }
import ./views/ledger { Ledger }
import ./views/loop_panel { LoopPanel }
import ./views/stage { ScoreSheet, Stage }

// The site works in any folder.
const config = site.Config { base: "./" }

// Nothing goes round the one function that reads the bowls' tunings and sends them.
claim never uses speaker.play except [session.tell_speaker]

// Nothing mops or retunes but the ledger's two buttons, and the keyboard.
claim never uses Tray.mop except [Ledger]
claim never uses Tray.retune except [Ledger, keyboard.press]

// A tray, a tuning or a loop is only replaced by the functions that put the old one away.
claim never uses session.overwrite_tray except [replacing.swap_and_shelve]
claim never uses Tray.keep_chord except [keep_chord.keep_and_offer_undo]
claim never uses Looper.load except [replacing.swap_and_shelve]
claim never uses Looper.put_back except [layer_removal.put_back]

// The tray's own lean only moves the water and the picture, so it can't pass for the player's.
claim never uses Swing.tilt except [Instrument.advance, scene.draw, pointers.camera_for]

// A link replaces the saved tray, which is restored first so that it's shelved.
task open {
  autosave.restore()
  links.open_from_address()
  autosave.start()
}

task keep_time {
  loop {
    seconds = session.begin_frame(await Window.next_frame())
    pointers.run_flows(seconds)
    session.advance(seconds, held_tilt.tilt)
  }
}

view Page() {
  <main class="dark" on.keydown={keyboard.press(event)} on.keyup={keyboard.release(event)}>
    <Header/>
    <Controls/>
    <Stage/>
    <LoopPanel/>
    <ScoreSheet/>
    <Cards/>
    <Ledger/>
    if keyboard.shows_help { <Help on.close={keyboard.show_help(false)}/> }
    <toasts.ToastList/>
    <tooltips.Tooltips/>
  </main>
}
