// A loop in a line of text that's short enough for a link. Each layer is written, and an
// underscore, and then the loop's length. That's last so that a link which was cut short isn't
// taken for less.
//
// A layer is "p" or "m" for playing or muted, its blows, a dot and its tilts. A blow is five digits
// in base 62: three for its moment, and one each for its seat and its force. A tilt is one for x
// and one for y, or "--" where none is held.
import ./layer { Blow, Force, Layer, Length, Position, Steps, Tilt, full_tilt }
import ./looper { Loop }
import ./tray { Seat }

const base = 62
type Digit = Int where 0 <= it < base

fn letter(digit: Digit) -> Ascii {
  if digit < 10 {
    '0' + u8(digit)
  } else if digit < 36 {
    'A' + u8(digit - 10)
  } else {
    'a' + u8(digit - 36)
  }
}

fn digit_of(byte: u8) -> Digit? {
  match byte {
    '0'..='9' => Int(byte - '0')
    'A'..='Z' => Int(byte - 'A') + 10
    'a'..='z' => Int(byte - 'a') + 36
    else => none
  }
}

fn write_blow(blow: Blow) -> Text {
  var text = ""
  text.push(letter(blow.at / (base * base)))
  text.push(letter(blow.at / base % base))
  text.push(letter(blow.at % base))
  text.push(letter(blow.seat))
  text.push(letter(blow.force))
  text
}

fn read_blow(text: [u8]) -> Blow? {
  [high, middle, low, seat, force] = text else return none
  at = ((try digit_of(high)) * base + (try digit_of(middle))) * base + (try digit_of(low))
  Blow {
    at: try Position.of(at),
    seat: try Seat.of(try digit_of(seat)),
    force: try Force.of(try digit_of(force)),
  }
}

fn write_tilt(held: Tilt?) -> Text {
  tilt = held else return "--"
  var text = ""
  text.push(letter(tilt.x + full_tilt))
  text.push(letter(tilt.y + full_tilt))
  text
}

fn read_tilt(text: [u8]) -> Tilt? {
  [x, y] = text else return none
  Tilt {
    x: try Steps.of((try digit_of(x)) - full_tilt),
    y: try Steps.of((try digit_of(y)) - full_tilt),
  }
}

fn write_blows(blows: [Blow]) -> Text {
  var text = ""
  for blow in blows { text.add(write_blow(blow)) }

  text
}

fn read_blows(text: [u8]) -> List<Blow>? {
  var blows = List<Blow>()
  for part in text.chunks(5) { blows.push(try read_blow(part)) }

  blows
}

fn write_tilts(tilts: [Tilt?]) -> Text {
  var text = ""
  for tilt in tilts { text.add(write_tilt(tilt)) }

  text
}

fn read_tilts(text: [u8]) -> List<Tilt?>? {
  var tilts = List<Tilt?>()
  for part in text.chunks(2) {
    tilts.push(if part == "--" { none } else { try read_tilt(part) })
  }

  tilts
}

fn write_layer(written: Layer) -> Text {
  state = if written.is_muted { "m" } else { "p" }
  "{state}{write_blows(written.blows)}.{write_tilts(written.tilts)}"
}

fn read_layer(text: [u8]) -> Layer? {
  state = try text.first()
  if state is not 'm' | 'p' { return none }

  (blows, some(tilts)) = text[1..].cut('.') else return none
  Layer { blows: try read_blows(blows), tilts: try read_tilts(tilts), is_muted: state == 'm' }
}

pub fn write(looped: Loop) -> Text {
  var text = ""
  for written in looped.layers { text.add("{write_layer(written)}_") }

  "{text}{looped.length}"
}

// The text may come from anyone. It's refused unless it keeps to all of a loop's limits.
pub fn read_back(text: Str) -> Loop? {
  var parts = text.split('_').list(), layers = List<Layer>()
  length = try Length.of(try (try parts.pop()).to_int())
  for part in parts { layers.push(try read_layer(part)) }

  Loop.of(length, layers)
}
