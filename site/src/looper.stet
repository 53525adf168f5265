// Records the player, and goes round what they played.
import ./layer { Blow, Force, Layer, Length, Position, Tilt, longest, shortest }
import ./ranks { Rank, Ranks }
import ./tray { Seat }

pub const max_layers = 4

// All that's kept of a loop. Its oldest layer is first.
pub type Loop { pub readonly length: Length, pub readonly layers: List<Layer> }

pub fn Loop.of(length: Length, take layers: List<Layer>) -> Loop? {
  if not (1 <= layers.size <= max_layers and layers.all(it => it.fits(length))) { return none }

  Loop { length, layers }
}

// A layer that's being recorded, from `start` until that comes round again.
pub data Draft { start: Position, layer: Layer = Layer {} }

pub type Recording = off | waiting | running(Draft)

// A layer that has been removed, with all that it takes to put it back.
pub type Removed { layer: Layer, rank: Rank, length: Length, was_running: Bool }

// The first layer is recorded over an empty round of the longest length, which closing it cuts
// short.
pub type Looper {
  pub readonly layers: List<Layer> = [],  // Oldest first.
  pub readonly length: Length = longest,
  pub readonly position: Position = 0,  // The blows at this moment have been played already.
  pub readonly is_running: Bool = false,
  pub readonly recording: Recording = :off,
  held: Tilt? = none,  // What the player is holding now.
  ranks: Ranks = Ranks(),
}

pub fn Looper.new() -> Looper { Looper {} }

pub fn Looper.kept(self) -> Loop? {
  if @layers.is_empty() { none } else { Loop { length: @length, layers: @layers } }
}

// Replaces the loop with one that's paused, or with none.
pub fn Looper.load(edit self, loaded: Loop?) {
  self = Looper { held: @held, ranks: @ranks.for_new_loop() }
  looped = loaded else return
  @length = looped.length
  @layers = looped.layers
  for _ in looped.layers { @ranks.add() }
}

pub fn Looper.has_room(self) -> Bool { @layers.size < max_layers }

// Presses Record. Like every method here that returns blows, it gives those to be struck now.
pub fn Looper.record(edit self) -> List<Blow> {
  if @recording is not :off { return @close() }
  if not @has_room() { return [] }

  blows = @play()
  @recording = :waiting
  @hold(@held)
  blows
}

// Ends any recording, and keeps what was played in it.
pub fn Looper.close(edit self) -> List<Blow> {
  :running(draft) = replace(edit @recording, :off) else return []
  @ranks.add()
  if not @layers.is_empty() {
    @layers.push(draft.layer)
    return []
  }

  @length = max(@position, shortest)

  // A blow that came with the very press that ends the round belongs to the start of the next.
  blows =
    draft.layer.blows.map(blow => if blow.at < @length { blow } else { Blow { ..blow, at: 0 } })
  @layers.push(Layer { ..draft.layer, blows })
  if @position < @length { return [] }

  @position = 0
  @due()
}

// Plays a paused loop from its start.
pub fn Looper.play(edit self) -> List<Blow> {
  if @is_running or @layers.is_empty() { return [] }

  @is_running = true
  @due()
}

pub fn Looper.pause(edit self) {
  _ = @close()
  @is_running = false
  @position = 0
}

pub fn Looper.toggle_mute(edit self, index: Size) {
  @layers[index].is_muted = not @layers[index].is_muted
}

pub fn Looper.remove(edit self, index: Size) -> Removed {
  // A recording can't go on without the loop that it's played over.
  if @layers.size == 1 { _ = @close() }

  removed = Removed {
    layer: @layers.remove(index),
    rank: @ranks.remove(index),
    length: @length,
    was_running: @is_running,
  }

  if @layers.is_empty() { self = Looper { held: @held, ranks: @ranks.for_new_loop() } }

  removed
}

// False once the layer's own loop has gone.
pub fn Looper.has_loop_of(self, removed: Removed) -> Bool { @ranks.has_loop_of(removed.rank) }

// A layer that's being recorded needs a place too.
pub fn Looper.has_room_for(self, removed: Removed) -> Bool {
  not @has_loop_of(removed) or @layers.size + (if @recording == :off { 0 } else { 1 }) < max_layers
}

// If its own loop has gone, that comes back in place of any other.
pub fn Looper.put_back(edit self, removed: Removed) -> List<Blow> {
  require @has_room_for(removed)

  if @has_loop_of(removed) {
    @layers.insert(@ranks.put_back(removed.rank), removed.layer)
    return []
  }

  _ = @ranks.put_back(removed.rank)
  self = Looper { layers: [removed.layer], length: removed.length, held: @held, ranks: @ranks }
  if removed.was_running { @play() } else { [] }
}

// The player has struck a bowl.
pub fn Looper.hear(edit self, seat: Seat, force: Force) {
  @begin_draft()
  if edit @recording is :running(draft) and not draft.layer.is_full() {
    draft.layer.blows.push(Blow { at: @position, seat, force })
  }
}

// The player has taken hold of the tray, moved it or let go.
pub fn Looper.hold(edit self, tilt: Tilt?) {
  @held = tilt
  if tilt is none or @recording is not :waiting { return }

  // The tilt that starts a layer is kept however short it is, so that no layer is empty.
  @begin_draft()
  @write_tilt()
}

fn Looper.write_tilt(edit self) {
  tilt = @held else return
  slot = layer.slot_at(@position, @length)
  if edit @recording is :running(draft) { draft.layer.set_tilt(slot, tilt) }
}

// The tilt that the loop holds at this moment.
pub fn Looper.tilt(self) -> Tilt? {
  if not @is_running { return none }

  slot = layer.slot_at(@position, @length)
  (try @layers.last_where(it => not it.is_muted and it.tilt_in(slot) is not none)).tilt_in(slot)
}

fn Looper.begin_draft(edit self) {
  if @recording is not :waiting { return }

  @recording = :running(Draft { start: @position })
  @is_running = true
}

// Time passes a millisecond at a time, so it makes no difference how it's cut into frames.
pub fn Looper.advance(edit self, milliseconds: Size) -> List<Blow> {
  var blows = List<Blow>()
  if not @is_running { return blows }

  for _ in 0..milliseconds { blows.append(@tick()) }

  blows
}

fn Looper.tick(edit self) -> List<Blow> {
  if layer.is_mid_slot(@position) { @write_tilt() }

  @position = if @position + 1 < @length { @position + 1 } else { 0 }
  if @recording is :running(draft) and draft.start == @position {
    @layers.push(draft.layer)
    @ranks.add()
    @recording = :off
  }

  @due()
}

fn Looper.due(self) -> List<Blow> {
  @layers.flat_map(it => it.blows.filter(blow => blow.at == @position and not it.is_muted))
}
