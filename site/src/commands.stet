// The keyboard's shortcuts, which the help lists too.
import browser
import widgets/shortcuts { Command }
import ./hands { Tool }
import ./state/keep_chord
import ./state/loop_limits
import ./state/performer
import ./state/session
import ./tray { Seat }

pub type Act =
  | strike(Seat)
  | strike_all
  | play
  | record
  | pause_or_play
  | pick_up(Tool)
  | retune
  | keep_chord
  | help

pub var shows_help = false
var listener = shortcuts.Listener()

pub const general: List<Command<Act>> = [
  Command { id: :strike_all, label: "Strike them all", keys: "a" },
  Command { id: :play, label: "Play for me, or stop", keys: "p" },
  Command { id: :record, label: "Record a loop or a layer", keys: "l" },
  Command { id: :pause_or_play, label: "Pause or play the loop", keys: "k" },
  Command { id: :retune, label: "Retune", keys: "r" },
  Command { id: :keep_chord, label: "Keep this chord", keys: "c" },
  Command { id: :pick_up(:mallet), label: "Mallet", keys: "m" },
  Command { id: :pick_up(:jug), label: "Jug", keys: "j" },
  Command { id: :pick_up(:siphon), label: "Siphon", keys: "s" },
  Command { id: :pick_up(:move), label: "Move", keys: "v" },
  Command { id: :help, label: "This help", keys: "?" },
]

const strikes = List.filled_by(tray.max_bowls, seat => {
  Command { id: Act.strike(seat), label: "Strike bowl {seat + 1}", keys: "{seat + 1}" }
})

// Shift holds a slight tilt, so it mustn't change the other keys. One that types a digit or a
// question mark is taken as typed, wherever the keyboard has it.
fn without_shift(event: KeyEvent) -> KeyEvent {
  if not event.shift or event.key == "?" or event.key.to_int() is not none { return event }

  KeyEvent { ..event, shift: false, key: event.code.strip_prefix("Digit") else event.key }
}

// Shift turns the keypad's digits into arrows and the like, even with Num Lock on.
fn with_keypad_digit(event: KeyEvent) -> KeyEvent {
  digit = event.code.strip_prefix("Numpad")?.to_int() else return event
  is_locked = browser.event_of(event.handle)?.as<KeyboardEvent>()?.get_modifier_state("NumLock")
  if is_locked == true { KeyEvent { ..event, key: "{digit}" } } else { event }
}

pub fn release(event: KeyEvent) { hands.release_key(with_keypad_digit(event)) }

pub fn press(pressed: KeyEvent) {
  event = with_keypad_digit(pressed)
  hands.hold_key(event)
  if event.repeat { return }

  act = @listener.press(without_shift(event), strikes + general) else return
  match act {
    :strike(seat) => hands.press_number(seat)
    :strike_all => performer.strike_all(:player)
    :play => performer.toggle()
    :record => loop_limits.record_if_room()
    :pause_or_play => session.pause_or_play()
    :pick_up(tool) => hands.pick_up(tool)
    :retune => session.retune()
    :keep_chord => keep_chord.keep_and_offer_undo()
    :help => show_help(true)
  }
}

// A dialog hides the release of any key that's down as it opens.
pub fn show_help(is_shown: Bool) {
  hands.let_go()
  @shows_help = is_shown
}
