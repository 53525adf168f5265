// Plays the bowls while the player listens, or joins in.
import random
import tab
import ../phrases { Stroke }
import ../sound/speaker
import ./session

// Whose blows they are. Only the player's are recorded.
pub type Striker = player | page

pub var is_playing = false

pub fn toggle() {
  speaker.wake()
  @is_playing = not @is_playing
  if @is_playing { session.start_swelling() } else { session.stop_swelling() }
}

// The water stands still in a hidden tab, so the music waits too.
task perform {
  run while @is_playing and tab.visible

  var rng = random.new(Random.below(1_000_000))
  loop {
    await play(phrases.roll(session.instrument.tray), :page)
    await sleep(2400ms)
    for _ in 0..3 {
      await play(phrases.tune(session.instrument.tray, edit rng), :page)
      await sleep(960ms)
    }
  }
}

fn play(strokes: [Stroke], striker: Striker) {
  for stroke in strokes {
    match striker {
      :player => session.strike_by_hand(stroke.seat, force: stroke.force)
      :page => session.strike(stroke.seat, stroke.force)
    }

    await sleep(stroke.rest)
  }
}

pub action strike_all(striker: Striker) {
  restart if running

  await play(phrases.roll(session.instrument.tray), striker)
}
