// All that a key does, from its press to its release.
import browser
import widgets/shortcuts { Command }
import ../state/keep_chord
import ../state/loop_limits
import ../state/performer
import ../state/session
import ../tray { Seat }
import ../vector { Vector }
import ./pointers
import ./tools { Tool }

// An arrow key pushes a bowl this many millimeters, or one with Shift. It tilts the tray all the
// way, or this part of it with Shift.
const key_step = 5
const slight_tilt = 0.25

// These keep their own arrow keys while they have the focus.
const arrow_key_users = "input, [aria-haspopup], [role=menu], [role=listbox]"

pub type Act =
  | strike(Seat)
  | strike_all
  | play
  | record
  | pause_or_play
  | pick_up(Tool)
  | retune
  | keep_chord
  | help

// The help lists these.
pub const general: List<Command<Act>> = [
  Command { id: :strike_all, label: "Strike them all", keys: "a" },
  Command { id: :play, label: "Play for me, or stop", keys: "p" },
  Command { id: :record, label: "Record a loop or a layer", keys: "l" },
  Command { id: :pause_or_play, label: "Pause or play the loop", keys: "k" },
  Command { id: :retune, label: "Retune", keys: "r" },
  Command { id: :keep_chord, label: "Keep this chord", keys: "c" },
  Command { id: :pick_up(:mallet), label: "Mallet", keys: "m" },
  Command { id: :pick_up(:jug), label: "Jug", keys: "j" },
  Command { id: :pick_up(:siphon), label: "Siphon", keys: "s" },
  Command { id: :pick_up(:move), label: "Move", keys: "v" },
  Command { id: :help, label: "This help", keys: "?" },
]

const strikes = List.filled_by(tray.max_bowls, seat => {
  Command { id: Act.strike(seat), label: "Strike bowl {seat + 1}", keys: "{seat + 1}" }
})

pub var shows_help = false
var listener = shortcuts.Listener()
var held_arrows = Set<Text>()
var is_shift_held = false

// The tilt that the arrow keys are holding, if they are.
pub live tilt: Vector? = keyed_tilt()

pub fn press(pressed: KeyEvent) {
  event = with_keypad_digit(pressed)
  @is_shift_held = event.shift
  if event.key.starts_with("Arrow") { press_arrow(event) }
  if event.repeat { return }

  act = @listener.press(without_shift(event), strikes + general) else return
  match act {
    :strike(seat) => press_number(seat)
    :strike_all => performer.strike_all(:player)
    :play => performer.toggle()
    :record => loop_limits.record_if_room()
    :pause_or_play => session.pause_or_play()
    :pick_up(tool) => tools.pick_up(tool)
    :retune => session.retune()
    :keep_chord => keep_chord.keep_and_offer_undo()
    :help => show_help(true)
  }
}

pub fn release(released: KeyEvent) {
  event = with_keypad_digit(released)
  @is_shift_held = event.shift
  @held_arrows.swap_remove(event.key)
}

pub fn let_go() { @held_arrows = Set<Text>() }

// Shift turns the keypad's digits into arrows and the like, even with Num Lock on.
fn with_keypad_digit(event: KeyEvent) -> KeyEvent {
  digit = event.code.strip_prefix("Numpad")?.to_int() else return event
  is_locked = browser.event_of(event.handle)?.as<KeyboardEvent>()?.get_modifier_state("NumLock")
  if is_locked == true { KeyEvent { ..event, key: "{digit}" } } else { event }
}

// Shift holds a slight tilt, so it mustn't change the other keys. One that types a digit or a
// question mark is taken as typed, wherever the keyboard has it.
fn without_shift(event: KeyEvent) -> KeyEvent {
  if not event.shift or event.key == "?" or event.key.to_int() is not none { return event }

  KeyEvent { ..event, shift: false, key: event.code.strip_prefix("Digit") else event.key }
}

fn press_arrow(event: KeyEvent) {
  is_taken = document.active_element?.closest(arrow_key_users) is not none
  if is_taken or event.alt or event.meta { return }

  event.prevent_default()
  if tools.keyed_bowl is some(seat) {
    session.push(seat, direction_of(event.key), if event.shift { 1 } else { key_step })
  } else {
    @held_arrows.add(event.key)
  }
}

fn keyed_tilt() -> Vector? {
  if @held_arrows.is_empty() { return none }

  var held = Vector {}
  for key in @held_arrows { held += direction_of(key) }

  if @is_shift_held { held * slight_tilt } else { held }
}

table direction_of(key: Str) -> Vector {
  "ArrowLeft"  => Vector { x: -1.0 }
  "ArrowRight" => Vector { x: 1.0 }
  "ArrowUp"    => Vector { y: -1.0 }
  "ArrowDown"  => Vector { y: 1.0 }
  else         => Vector {}
}

// With Move in the hand, a bowl's number also gives it the arrow keys.
fn press_number(seat: Seat) {
  session.strike_by_hand(seat)
  if tools.tool == :move and session.instrument.tray.bowls.has(seat) {
    tools.pick_bowl(seat)
    Window.focus("tray")
  }
}

// A dialog hides the release of any key or button that's down as it opens.
pub fn show_help(is_shown: Bool) {
  let_go()
  pointers.let_go()
  @shows_help = is_shown
}
