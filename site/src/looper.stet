// Records the player, and goes round what they played.
import ./layer { Blow, Layer, Length, Position, Tilt, Twentieths, longest, shortest }
import ./ranks { Rank, Ranks }
import ./rounds {
  are_blows_at, has_nothing_beyond, is_within_limits, times_unmuted, unmuted_tilt, wait_for,
}
import ./tray { Seat }

pub const max_layers = 4

// All that's kept of a loop. Its oldest layer is first.
pub type Loop { pub readonly length: Length, pub readonly layers: List<Layer> }
  claim 1 <= @layers.size <= 4 and every it in @layers { is_within_limits(it, @length) }

pub fn Loop.of(length: Length, take layers: List<Layer>) -> Loop? {
  claim (result is not none)
    == (1 <= layers.size <= 4 and every it in layers { is_within_limits(it, length) })
  claim if result is some(made) { made.length == length and made.layers == layers }

  if not (1 <= layers.size <= max_layers and layers.all(it => it.fits(length))) { return none }

  Loop { length, layers }
}

// A layer that's being recorded, from `start` until that comes round again.
pub data Draft { start: Position, layer: Layer = Layer {} }

pub type Recording = off | waiting | running(Draft)

// A layer that has been removed, with all that it takes to put it back.
pub type Removed { layer: Layer, rank: Rank, length: Length, was_running: Bool }
  claim is_within_limits(@layer, @length)

// The first layer is recorded over an empty round of the longest length, which closing it cuts
// short.
pub type Looper {
  pub readonly layers: List<Layer> = [],  // Oldest first.
  pub readonly length: Length = longest,
  pub readonly position: Position = 0,  // The blows at this moment have been played already.
  pub readonly is_running: Bool = false,
  pub readonly recording: Recording = :off,
  held: Tilt? = none,  // What the player is holding now.
  ranks: Ranks = Ranks(),
}
  // There are four layers at most, counting one that's on its way.
  claim @layers.size + (if @recording == :off { 0 } else { 1 }) <= 4
  claim every it in @layers { is_within_limits(it, @length) }
  claim @position < @length and @ranks.serials.size == @layers.size
  claim @is_running or @position == 0
  claim if @recording is :running(draft) {
    @is_running
      and draft.start < @length
      and not draft.layer.is_muted
      and is_within_limits(draft.layer, @length)
  }
  // The first layer has nothing beyond now, so it fits wherever it's cut short.
  claim if @layers.is_empty() {
    @length == longest and match @recording {
      :running(draft) => draft.start == 0 and has_nothing_beyond(draft.layer, @position)
      else => not @is_running
    }
  }
  // Neither playing nor recording changes a layer that's there, or the loop's length.
  claim every pub method except [load, toggle_mute, remove, put_back] {
    (old @layers).is_prefix_of(@layers) and ((old @layers).is_empty() or @length == old @length)
  }

pub fn Looper.new() -> Looper { Looper {} }

pub fn Looper.kept(self) -> Loop? {
  claim if result is some(it) {
    it.length == @length and it.layers == @layers
  } else {
    @layers.is_empty()
  }

  if @layers.is_empty() { none } else { Loop { length: @length, layers: @layers } }
}

// Replaces the loop with one that's paused, or with none.
pub fn Looper.load(edit self, loaded: Loop?) {
  claim @kept() == loaded and not @is_running and @recording == :off

  @clear()
  looped = loaded else return
  @length = looped.length
  @layers = looped.layers
  for _ in looped.layers { @ranks.add() }
}

// Leaves no loop. What the player is holding outlasts it, and no new rank repeats an old one.
fn Looper.clear(edit self) { self = Looper { held: @held, ranks: @ranks.for_new_loop() } }

pub fn Looper.has_room(self) -> Bool { @layers.size < max_layers }

// Presses Record. Like every method here that returns blows, it gives those to be struck now.
pub fn Looper.record(edit self) -> List<Blow> {
  if @recording is not :off { return @close() }
  if not @has_room() { return [] }

  blows = @play()
  @recording = :waiting
  @hold(@held)
  blows
}

// Ends any recording, and keeps what was played in it.
pub fn Looper.close(edit self) -> List<Blow> {
  claim @recording == :off
  claim if old @recording is :running(draft) {
    @layers.size == (old @layers).size + 1
      and if (old @layers).is_empty() {
        @length == max(old @position, 1000) and @position == old @position % @length
      } else {
        @layers.last() == draft.layer and @position == old @position
      }
  } else {
    @layers == old @layers and @position == old @position
  }

  // The first layer repeats at once, if it's long enough. Closing strikes nothing else.
  claim if @position == old @position {
    result.is_empty()
  } else {
    are_blows_at(result, @layers, 0)
  }

  is_first = @layers.is_empty() and @recording is :running(_)
  @end_recording()
  if is_first { @end_round_here() } else { [] }
}

// Whatever has been recorded becomes the newest layer.
fn Looper.end_recording(edit self) {
  :running(draft) = replace(edit @recording, :off) else return
  @layers.push(draft.layer)
  @ranks.add()
}

// The first layer has just closed, and sets the loop's length.
fn Looper.end_round_here(edit self) -> List<Blow> {
  proved require @is_running and @recording == :off and @layers.size == 1
  proved require has_nothing_beyond(@layers[0], @position)

  length = max(@position, shortest)

  // A blow that came with the very press that ends the round belongs to the start of the next.
  @layers[0].blows =
    @layers[0].blows.map(blow => if blow.at < length { blow } else { Blow { ..blow, at: 0 } })
  @length = length
  if @position < length { return [] }

  @position = 0
  @due()
}

// Plays a paused loop from its start.
pub fn Looper.play(edit self) -> List<Blow> {
  claim if old @is_running or @layers.is_empty() {
    result.is_empty() and identical(self, old self)
  } else {
    @is_running and @position == 0 and are_blows_at(result, @layers, 0)
  }

  if @is_running or @layers.is_empty() { return [] }

  @is_running = true
  @due()
}

pub fn Looper.pause(edit self) {
  _ = @close()
  @is_running = false
  @position = 0
}

pub fn Looper.toggle_mute(edit self, index: Size) {
  @layers[index].is_muted = not @layers[index].is_muted
}

pub fn Looper.remove(edit self, index: Size) -> Removed {
  // A recording can't go on without the loop that it's played over.
  if @layers.size == 1 { _ = @close() }

  removed = Removed {
    layer: @layers[index],
    rank: @ranks.at(index),
    length: @length,
    was_running: @is_running,
  }

  if @layers.size == 1 {
    @clear()
  } else {
    @layers.remove(index)
    @ranks.remove(index)
  }

  removed
}

// False once the layer's own loop has gone.
pub fn Looper.has_loop_of(self, removed: Removed) -> Bool { @ranks.has_loop_of(removed.rank) }

// A layer that's being recorded needs a place too.
pub fn Looper.has_room_for(self, removed: Removed) -> Bool {
  not @has_loop_of(removed) or @layers.size + (if @recording == :off { 0 } else { 1 }) < max_layers
}

// If its own loop has gone, that comes back in place of any other.
pub fn Looper.put_back(edit self, removed: Removed) -> List<Blow> {
  require @has_room_for(removed)
  require not @has_loop_of(removed) or (removed.length == @length and not @layers.is_empty())

  if @has_loop_of(removed) {
    @layers.insert(@ranks.put_back(removed.rank), removed.layer)
    return []
  }

  @clear()
  @length = removed.length
  @layers.insert(@ranks.put_back(removed.rank), removed.layer)
  if removed.was_running { @play() } else { [] }
}

// The player has struck a bowl.
pub fn Looper.hear(edit self, seat: Seat, twentieths: Twentieths) {
  @begin_draft()
  if edit @recording is :running(draft) and not draft.layer.is_full() {
    draft.layer.blows.push(Blow { at: @position, seat, twentieths })
  }
}

// The player has taken hold of the tray, moved it or let go.
pub fn Looper.hold(edit self, tilt: Tilt?) {
  @held = tilt
  if tilt is none or @recording is not :waiting { return }

  // The tilt that starts a layer is kept however short it is, so that no layer is empty.
  @begin_draft()
  @recording.write_tilt(@held, @slot())
}

fn Recording.write_tilt(edit self, held: Tilt?, slot: Size) {
  if held is some(tilt) and edit self is :running(draft) { draft.layer.set_tilt(slot, tilt) }
}

fn Looper.slot(self) -> Size { layer.slot_at(@position, @length) }

// The tilt that the loop holds at this moment.
pub fn Looper.tilt(self) -> Tilt? {
  spec now = @slot()
  claim (result is none)
    == (not @is_running or every it in @layers { unmuted_tilt(it, now) is none })

  // The newest layer that holds one wins.
  claim if result is not none {
    any i in 0..@layers.size {
      result == unmuted_tilt(@layers[i], now)
        and every newer in i + 1..@layers.size { unmuted_tilt(@layers[newer], now) is none }
    }
  }

  if not @is_running { return none }

  slot = @slot()
  (try @layers.last_where(it => not it.is_muted and it.tilt_in(slot) is not none)).tilt_in(slot)
}

fn Looper.begin_draft(edit self) {
  if @recording is not :waiting { return }

  @recording = :running(Draft { start: @position })
  @is_running = true
}

// Time passes a millisecond at a time, so it makes no difference how it's cut into frames.
pub fn Looper.advance(edit self, milliseconds: Size) -> List<Blow> {
  claim if not old @is_running { result.is_empty() and identical(self, old self) }
  claim if old @recording is not :running(_) { @layers == old @layers }

  // The page's frames are never over a quarter of a second. In one, the loop moves on by just that
  // time. Every blow whose moment has come is played once, and no other is.
  claim if old @is_running and milliseconds <= 1000 {
    has_moved_on(old self, self, milliseconds) and every blow: Blow {
      result.count_of(blow) == times_due(old self, milliseconds, blow)
    }
  }

  var blows = List<Blow>()
  if not @is_running { return blows }

  for passed in 0..milliseconds {
    invariant if old @recording is not :running(_) {
      @layers == old @layers and @recording == old @recording
    }

    invariant if milliseconds <= 1000 { has_moved_on(old self, self, passed) }
    invariant if milliseconds <= 1000 {
      every blow: Blow { blows.count_of(blow) == times_due(old self, passed, blow) }
    }

    blows.append(@tick())
  }

  blows
}

// This much time has passed, which is at most a round. A recording closes as it comes right round.
spec fn has_moved_on(was: Looper, now: Looper, time: Int) -> Bool {
  reached = was.position + time
  now.is_running
    and now.length == was.length
    and now.position == (if reached < was.length { reached } else { reached - was.length })
    and match was.recording {
      :off | :waiting => now.layers == was.layers and now.recording == was.recording
      :running(draft) if closes_within(was, time) => now.recording == :off
        and now.layers.last() is some(added)
        and now.layers == was.layers + [added]
        and added.blows == draft.layer.blows
        and not added.is_muted
      :running(draft) => now.layers == was.layers
        and now.recording is :running(later)
        and later.start == draft.start
        and later.layer.blows == draft.layer.blows
    }
}

spec fn closes_within(was: Looper, time: Int) -> Bool {
  was.recording is :running(draft) and wait_for(draft.start, was.position, was.length) <= time
}

// A layer that's being recorded counts from the moment at which it closes itself.
spec fn times_due(was: Looper, time: Int, blow: Blow) -> Int {
  wait = wait_for(blow.at, was.position, was.length)
  if blow.at >= was.length or wait > time { return 0 }

  times_unmuted(was.layers, blow)
    + if was.recording is :running(draft) and closes_within(was, wait) {
      draft.layer.blows.count_of(blow)
    } else {
      0
    }
}

fn Looper.tick(edit self) -> List<Blow> {
  proved require @is_running
  claim has_moved_on(old self, self, 1) and are_blows_at(result, @layers, @position)

  if layer.is_mid_slot(@position) { @recording.write_tilt(@held, @slot()) }

  next = if @position + 1 < @length { @position + 1 } else { 0 }
  if @recording is :running(draft) and draft.start == next { @end_recording() }

  @position = next
  @due()
}

fn Looper.due(self) -> List<Blow> {
  claim are_blows_at(result, @layers, @position)

  @layers.flat_map(it => it.blows.filter(blow => blow.at == @position and not it.is_muted))
}
