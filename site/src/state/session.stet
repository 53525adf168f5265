// The instrument that's being played, and everything that can be done to it.
import browser
import ../chords { Chord }
import ../flow
import ../instrument { Instrument }
import ../layer { Blow, Tilt }
import ../looper { Loop, Looper, Removed }
import ../placing
import ../playback
import ../reading
import ../score { Score }
import ../sizes { BowlSize }
import ../sound/speaker
import ../stopwatch { Stopwatch }
import ../swing { Pattern, Sway }
import ../tray { Seat, Tray }
import ../vector { Vector }

// A hidden tab gets no frames, so a longer gap than this counts as this long.
const longest_frame = 0.25

const usual_force = 0.85

pub var instrument = Instrument { tray: Chord.major.tray() }
pub var score = Score {}
pub var sway = Sway {}
pub var looper = Looper()

var watch = Stopwatch()
var last_frame: F64? = none

pub live readings = reading.readings(@instrument.tray)
pub live looped = @looper.kept()

// Times are the browser's, in milliseconds.
fn seconds_since_frame(now: F64) -> F64 {
  ((now - (@last_frame else now)) / 1000.0).clamp(0.0, longest_frame)
}

// Starts a frame, and gives the seconds that it stands for.
pub fn begin_frame(now: F64) -> F64 {
  seconds = seconds_since_frame(now)
  @last_frame = now
  seconds
}

pub fn advance(seconds: F64, hand: Vector?) {
  // Every frame moves the water once, and then tells the speaker of it.
  claim Instrument.advance.calls.size == 1
  claim after Instrument.advance(_) returned _ { speaker.play called }
  claim before Instrument.advance(_, passed, _, _) { identical(passed, seconds) }

  playback.play_frame(edit @instrument, edit @looper, edit @watch, seconds, hand, @sway)
  @score.record(seconds, @instrument)
  tell_speaker()
}

fn tell_speaker() {
  claim before speaker.play(sent, _) { last Instrument.tunings returned sent }

  speaker.play(@instrument.tunings(), replace(edit @instrument.cues, []))
}

// A blow is sent at once, since it would feel late if it waited for the next frame.
pub fn strike(seat: Seat, force: F64) {
  speaker.wake()
  @instrument.strike(seat, force)
  tell_speaker()
}

// A blow of the player's own, which is the only kind that's recorded.
pub fn strike_by_hand(seat: Seat, force: F64 = usual_force) {
  if @instrument.tray.bowls.has(seat) {
    catch_up()
    @looper.hear(seat, layer.twentieths_of(force))
  }

  strike(seat, force)
}

pub fn hold(hand: Vector?) {
  catch_up()
  @looper.hold(hand.map(held => Tilt.near(held)))
}

// Brings the loop up to this moment, so that what the player does isn't timed by the last frame.
fn catch_up() {
  play_looped(@looper.advance(@watch.reach(seconds_since_frame(window.performance.now()))))
}

fn play_looped(blows: [Blow]) {
  playback.strike_each(edit @instrument, blows)
  tell_speaker()
}

pub fn record() {
  speaker.wake()
  catch_up()
  play_looped(@looper.record())
}

pub fn pause_or_play() {
  speaker.wake()
  catch_up()
  if @looper.is_running or @looper.layers.is_empty() {
    @looper.pause()
  } else {
    play_looped(@looper.play())
  }
}

pub fn close_recording() {
  catch_up()
  play_looped(@looper.close())
}

pub fn toggle_mute(index: Size) { @looper.toggle_mute(index) }
pub fn remove_layer(index: Size) -> Removed { @looper.remove(index) }

pub fn put_layer_back(removed: Removed) {
  catch_up()
  play_looped(@looper.put_back(removed))
}

// A bowl that's being tuned is tapped lightly now and then, so that the change can be heard.
fn keep_ringing(seat: Seat) {
  if (@instrument.ringing.get(seat)?.strength else 0.0) < 0.3 { strike(seat, 0.5) }
}

pub fn fill_to(seat: Seat, water: Int) {
  @instrument.tray.fill_to(seat, water)
  keep_ringing(seat)
}

pub fn run_water(seat: Seat, way: flow.Way, amount: Int) {
  match way {
    :jug => @instrument.tray.pour(seat, amount)
    :siphon => @instrument.tray.siphon(seat, amount)
  }

  keep_ringing(seat)
}

// A bowl that's pushed against another slides round it.
pub fn slide(seat: Seat, wish: Vector) {
  size = @instrument.tray.bowls.get(seat)?.size else return
  spot = placing.room_near(@instrument.tray, seat, size, wish) else return
  @instrument.tray.slide(seat, spot)
}

pub fn push(seat: Seat, direction: Vector, step: Int) {
  spot = placing.room_along(@instrument.tray, seat, direction, step) else return
  @instrument.tray.slide(seat, spot)
}

// A chord is played by the loop that's there. Any other tray brings its own, or none.
pub type TrayLoop = goes_on | own(Loop?)

// This shelves nothing, so only `replacing` calls it. Notes that are still ringing carry on, and
// glide to the new bowls' pitches.
pub fn overwrite_tray(take laid: Tray, tray_loop: TrayLoop) {
  @instrument.tray = laid
  if tray_loop is :own(loaded) { @looper.load(loaded) }
}

// Returns false if there's no room.
pub fn add_bowl(size: BowlSize, wish: Vector, water: Int, own_seat: Seat?) -> Bool {
  seat = placing.add_bowl(edit @instrument.tray, size, wish, own_seat: own_seat) else return false
  fill_to(seat, water)
  true
}

pub fn take_away(seat: Seat) { @instrument.tray.take_away(seat) }

pub fn step_note(seat: Seat, direction: reading.Direction) {
  bowl = @instrument.tray.bowls.get(seat) else return
  fill_to(seat, reading.water_for_next_note(bowl, direction))
}

pub fn set_pattern(pattern: Pattern) { @sway.pattern = pattern }

// Someone who sets the speed or the strength wants to see it, so a still tray starts to rock.
pub fn set_sway(per_minute: Int, strength: Int) {
  @sway.per_minute = per_minute
  @sway.strength = strength
  keep_swaying()
}

fn keep_swaying() {
  if @sway.pattern == :still { @sway.pattern = :rock }
}

pub fn start_swelling() {
  @sway.swells = true
  keep_swaying()
}

pub fn stop_swelling() {
  @sway.swells = false
  @sway.pattern = :still
}

pub fn retune() { @instrument.tray.retune() }
pub fn keep_chord() { @instrument.tray.keep_chord() }
pub fn mop() { @instrument.tray.mop() }
