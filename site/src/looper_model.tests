// Checks the looper against a model that's written from the rules, and knows nothing of rounds'
// positions or of slots. It keeps the clock time at which everything happened.
import ./layer { Tilt }
import ./looper { Looper }
import ./notation

data Played { time: Int, seat: Int }

// Times are counted from the loop's start, so a blow comes again at each whole round from its own.
data ModelLayer { began: Int, blows: List<Played> = [], is_muted: Bool = false }

data Model {
  now: Int? = none,  // This is none while nothing runs.
  length: Int? = none,
  layers: List<ModelLayer> = [],
  is_waiting: Bool = false,
  is_holding: Bool = false,
  open: ModelLayer? = none,
  heard: List<Int> = [],
}

fn Model.sound(edit self) {
  (some(now), some(length)) = (@now, @length) else return
  for it in @layers {
    for blow in it.blows {
      if not it.is_muted and (now - blow.time).floor_mod(length) == 0 { @heard.push(blow.seat) }
    }
  }
}

fn Model.close(edit self) {
  @is_waiting = false
  closed = @open.take() else return
  @layers.push(closed)
  if @length is not none { return }

  @length = max(@now else 0, 1000)
  if @now == @length { @sound() }
}

fn Model.play(edit self) {
  if @now is not none or @layers.is_empty() { return }

  @now = 0
  @sound()
}

fn Model.begin(edit self) {
  if not @is_waiting { return }

  @is_waiting = false
  @now = @now else 0
  @open = ModelLayer { began: @now else 0 }
}

fn Model.record(edit self) {
  if @is_waiting or @open is not none { return @close() }
  if @layers.size == 4 { return }

  @play()
  @is_waiting = true
  if @is_holding { @begin() }
}

fn Model.strike(edit self, seat: Int) {
  @begin()
  time = @now else return
  if edit @open is some(open) and open.blows.size < 100 { open.blows.push(Played { time, seat }) }
}

fn Model.pass_millisecond(edit self) {
  now = (@now else return) + 1
  @now = now
  if @open is some(open) and now == open.began + (@length else 30_000) {
    @length = @length else 30_000
    @close()
  }

  @sound()
}

type Frame = Int where 0 <= it <= 250
type Place = Int where 0 <= it < 4

type Step =
  | record
  | strike(Place)
  | record_and_strike(Place)
  | hold(Bool)
  | frames(Frame, Place)
  | second
  | pause
  | play
  | mute(Place)
  | remove(Place)
  | reload

// Takes a step in both, and gives the seats that the looper struck.
fn take_step(edit real: Looper, edit model: Model, step: Step) -> List<Int> {
  var blows = List<layer.Blow>()
  match step {
    :record => {
      blows = real.record()
      model.record()
    }
    :strike(seat) => {
      real.hear(seat, 17)
      model.strike(seat)
    }
    :record_and_strike(seat) => {
      first = take_step(edit real, edit model, :record)
      return first + take_step(edit real, edit model, :strike(seat))
    }
    :hold(is_held) => {
      real.hold(if is_held { Tilt { x: 28, y: 0 } } else { none })
      model.is_holding = is_held
      if is_held { model.begin() }
    }
    :frames(time, more) => for _ in 0..=more {
      blows.append(real.advance(time))
      for _ in 0..time { model.pass_millisecond() }
    }
    :second => return take_step(edit real, edit model, :frames(250, 3))
    :pause | :reload => {
      real.pause()
      heard = copy model.heard
      model.close()
      model = Model { ..model, now: none, heard }
      if step == :reload and real.kept() is some(kept) {
        real.load(notation.read_back(notation.write(kept)))
      }
    }
    :play => {
      blows = real.play()
      model.play()
    }
    :mute(index) => if index < model.layers.size {
      real.toggle_mute(index)
      model.layers[index].is_muted = not model.layers[index].is_muted
    }
    :remove(index) => if index < model.layers.size {
      _ = real.remove(index)
      if model.layers.size == 1 { model.close() }

      model.layers.remove(index)
      if model.layers.is_empty() { model = Model { is_holding: model.is_holding } }
    }
  }

  blows.map(blow => blow.seat)
}

test "whatever the player does, the looper strikes what the model does" (steps: List<Step>) {
  var real = Looper(), model = Model {}
  for step in steps + List.filled(4, Step.second) {
    expect take_step(edit real, edit model, step) == replace(edit model.heard, [])
    expect real.layers.size == model.layers.size and real.kept()?.length == model.length
    expect (real.recording == :waiting) == model.is_waiting
  }
}
