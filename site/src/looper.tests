// Lets time pass, and gives each blow that was played as (milliseconds from now, bowl number).
fn listen(edit looper: Looper, milliseconds: Int) -> List<(Int, Int)> {
  var heard = List<(Int, Int)>()
  for now in 1..=milliseconds {
    for blow in looper.advance(1) { heard.push((now, blow.seat + 1)) }
  }

  heard
}

fn numbers(blows: [Blow]) -> List<Int> { blows.map(blow => blow.seat + 1) }

fn strike(edit looper: Looper, number: Int) { looper.hear(number - 1, 17) }

// Bowls 1, 3 and 4, half a second apart, with two seconds gone since the first.
fn open_phrase() -> Looper {
  var looper = Looper()
  _ = looper.record()
  _ = looper.advance(3000)
  for (number, rest) in [(1, 500), (3, 500), (4, 1000)] {
    strike(edit looper, number)
    _ = looper.advance(rest)
  }

  looper
}

fn phrase() -> Looper {
  var looper = open_phrase()
  _ = looper.record()
  looper
}

test "a loop starts at the first blow, and repeats at once on the second press" {
  var looper = open_phrase()
  expect numbers(looper.record()) == [1] and looper.length == 2000
  expect listen(edit looper, 3000) == [(500, 3), (1000, 4), (2000, 1), (2500, 3), (3000, 4)]
}

test "a second press before anything is played cancels" {
  var empty = Looper(), looper = phrase()
  for _ in 0..2 {
    _ = empty.record()
    _ = looper.record()
  }

  expect empty == Looper() and looper == phrase()
}

test "an early press makes a loop of one second" {
  var looper = Looper()
  _ = looper.record()
  strike(edit looper, 2)
  _ = looper.advance(300)
  expect looper.record().is_empty() and looper.length == 1000
  strike(edit looper, 5)
  expect listen(edit looper, 1700) == [(700, 2), (1700, 2)]
}

test "a loop closes itself at 30 seconds" {
  var looper = Looper()
  _ = looper.record()
  strike(edit looper, 2)
  expect listen(edit looper, 29_999).is_empty() and looper.layers.is_empty()
  expect listen(edit looper, 1) == [(1, 2)] and looper.length == 30_000
  expect looper.recording == :off
}

test "a blow that comes with the closing press is on the loop's first beat" {
  var looper = open_phrase()
  strike(edit looper, 6)
  _ = looper.record()
  expect listen(edit looper, 2000) == [(500, 3), (1000, 4), (2000, 1), (2000, 6)]
}

test "a layer's blows first repeat a round after they were played, however it closes" {
  var looper = phrase()
  _ = looper.record()
  _ = looper.advance(1900)
  strike(edit looper, 5)
  _ = looper.advance(200)
  strike(edit looper, 6)
  if each(true, false) { expect looper.record().is_empty() }

  expect listen(edit looper, 2000) == [(400, 3), (900, 4), (1800, 5), (1900, 1), (2000, 6)]
  expect looper.layers.size == 2 and looper.recording == :off and looper.length == 2000
}

test "a fifth layer isn't started" {
  var looper = phrase()
  for _ in 0..4 {
    _ = looper.record()
    strike(edit looper, 2)
    _ = looper.advance(2000)
  }

  expect looper.layers.size == 4
  _ = looper.record()
  expect looper.recording == :off
}

test "a layer keeps its first hundred blows" {
  var looper = Looper()
  _ = looper.record()
  for i in 0..120 {
    strike(edit looper, if i < 100 { 1 } else { 2 })
    _ = looper.advance(10)
  }

  _ = looper.record()
  expect numbers(looper.advance(1200)) == List.filled(100, 1)
}

test "a pause closes a recording, and both Play and Record go on from the start" {
  var looper = phrase()
  _ = looper.record()
  _ = looper.advance(700)
  strike(edit looper, 2)
  looper.pause()
  expect looper.recording == :off and listen(edit looper, 5000).is_empty()
  expect numbers(if each(true, false) { looper.play() } else { looper.record() }) == [1]
  expect listen(edit looper, 1000) == [(500, 3), (700, 2), (1000, 4)]
}

const left = Tilt { x: -28, y: 0 }
const right = Tilt { x: 28, y: 0 }

fn hold_for(edit looper: Looper, tilt: Tilt, milliseconds: Size) {
  looper.hold(tilt)
  _ = looper.advance(milliseconds)
  looper.hold(none)
}

// Goes round once, and gives each place where the loop's tilt changes.
fn tilt_changes(edit looper: Looper) -> List<(Int, Tilt?)> {
  var changes = List<(Int, Tilt?)>()
  for _ in 0..looper.length {
    before = looper.tilt()
    _ = looper.advance(1)
    if looper.tilt() != before { changes.push((looper.position, looper.tilt())) }
  }

  changes.sorted_by(change => change.0)
}

test "a layer that starts with a tilt closes a round later, and tilts there in every round" {
  var looper = phrase()
  _ = looper.record()
  _ = looper.advance(1200)
  hold_for(edit looper, left, 500)
  _ = looper.advance(1499)
  expect looper.recording is :running(_) and looper.tilt() is none
  _ = looper.advance(1)
  expect looper.recording == :off and looper.position == 1200
  for _ in 0..3 {
    expect tilt_changes(edit looper) == [(1200, left), (1700, none)]
  }
}

test "the newest layer that holds a tilt wins, and doesn't record the older one's" {
  var looper = phrase()
  for (tilt, start, time) in [(left, 200, 1000), (right, 500, 300)] {
    _ = looper.record()
    _ = looper.advance(start)
    hold_for(edit looper, tilt, time)
    _ = looper.advance(4000 - start - time)
  }

  expect tilt_changes(edit looper) == [(200, left), (500, right), (800, left), (1200, none)]
  expect looper.layers[2].tilts.count(tilt => tilt is not none) == 6
}

test "a tilt that's held throughout has no gap, whatever the loop's length" {
  length = each(1000, 1024, 1025, 1026, 1049)
  var looper = Looper()
  looper.hold(left)
  for tilt in [left, right] {
    looper.hold(tilt)
    _ = looper.record()
    _ = looper.advance(length)
    if looper.layers.is_empty() { _ = looper.record() }

    expect looper.tilt() == tilt and tilt_changes(edit looper).is_empty()
  }

  looper.pause()
  expect looper.tilt() is none
}

fn add_layer(edit looper: Looper, number: Int) {
  _ = looper.record()
  strike(edit looper, number)
  _ = looper.record()
}

fn first_numbers(looper: Looper) -> List<Int> { looper.layers.map(it => it.blows[0].seat + 1) }

test "a muted layer neither strikes nor tilts, and the others go on" {
  var looper = phrase()
  _ = looper.record()
  strike(edit looper, 2)
  hold_for(edit looper, left, 500)
  _ = looper.advance(1500)
  looper.toggle_mute(1)
  expect tilt_changes(edit looper).is_empty() and numbers(looper.advance(2000)) == [3, 4, 1]
  looper.toggle_mute(1)
  looper.toggle_mute(0)
  expect tilt_changes(edit looper).size == 2 and numbers(looper.advance(2000)) == [2]
}

test "layers go back in their own order, whichever is removed or put back first" {
  var looper = phrase()
  for number in [2, 5, 6] { add_layer(edit looper, number) }

  var removed = List<Removed>()
  for index in [each(0..4), each(0..3), each(0..2), 0] { removed.push(looper.remove(index)) }

  expect looper.layers.is_empty() and not looper.is_running
  for index in [each(0..4), each(0..3), each(0..2), 0] {
    _ = looper.put_back(removed.remove(index))
  }

  expect first_numbers(looper) == [1, 2, 5, 6] and looper.length == 2000 and looper.is_running
}

test "a removed layer can't take the place of a fourth that's on its way" {
  var looper = phrase()
  for number in [2, 5, 6] { add_layer(edit looper, number) }

  removed = looper.remove(1)
  _ = looper.record()
  expect not looper.has_room_for(removed)
  _ = looper.record()
  expect looper.has_room_for(removed)
}

test "removing the only layer keeps one that's being recorded over it" {
  var looper = phrase()
  _ = looper.record()
  strike(edit looper, 2)
  _ = looper.remove(0)
  expect first_numbers(looper) == [2] and looper.length == 2000 and looper.recording == :off
}
