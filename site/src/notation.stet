// A loop in a line of text that's short enough for a link. Each layer is written, and an
// underscore, and then the loop's length. That's last so that a link which was cut short isn't
// taken for one with fewer layers.
//
// A layer is "p" or "m" for playing or muted, its blows, a dot and its tilts. A blow is five digits
// in base 62: three for its moment, and one each for its seat and its force. A tilt is one for x
// and one for y, or "--" where none is held.
import ./layer { Blow, Layer, Length, Position, Steps, Tilt, Twentieths, full_tilt }
import ./looper { Loop }
import ./tray { Seat }

const base = 62
type Digit = Int where 0 <= it < base

fn letter(digit: Digit) -> Ascii {
  if digit < 10 {
    '0' + u8(digit)
  } else if digit < 36 {
    'A' + u8(digit - 10)
  } else {
    'a' + u8(digit - 36)
  }
}

fn digit_of(byte: u8) -> Digit? {
  match byte {
    '0'..='9' => Int(byte - '0')
    'A'..='Z' => Int(byte - 'A') + 10
    'a'..='z' => Int(byte - 'a') + 36
    else => none
  }
}

// It has neither of the separators.
spec fn is_plain(text: [u8]) -> Bool { not text.has('.') and not text.has('_') }

fn write_blow(blow: Blow) -> Text {
  claim result.size == 5 and is_plain(result) and read_blow(result) == blow

  var text = ""
  text.push(letter(blow.at / (base * base)))
  text.push(letter(blow.at / base % base))
  text.push(letter(blow.at % base))
  text.push(letter(blow.seat))
  text.push(letter(blow.twentieths))
  text
}

fn read_blow(text: [u8]) -> Blow? {
  [high, middle, low, seat, twentieths] = text else return none
  at = ((try digit_of(high)) * base + (try digit_of(middle))) * base + (try digit_of(low))
  Blow {
    at: try Position.of(at),
    seat: try Seat.of(try digit_of(seat)),
    twentieths: try Twentieths.of(try digit_of(twentieths)),
  }
}

spec fn spells_tilt(text: [u8], held: Tilt?) -> Bool {
  (text == "--") == (held is none) and read_tilt(text) == held
}

fn write_tilt(held: Tilt?) -> Text {
  claim result.size == 2 and is_plain(result) and spells_tilt(result, held)

  tilt = held else return "--"
  var text = ""
  text.push(letter(tilt.x + full_tilt))
  text.push(letter(tilt.y + full_tilt))
  text
}

fn read_tilt(text: [u8]) -> Tilt? {
  [x, y] = text else return none
  Tilt {
    x: try Steps.of((try digit_of(x)) - full_tilt),
    y: try Steps.of((try digit_of(y)) - full_tilt),
  }
}

spec fn spells_blows(text: [u8], blows: [Blow]) -> Bool {
  text.size == 5 * blows.size
    and every i, blow in blows { read_blow(text[5 * i..5 * i + 5]) == blow }
}

fn write_blows(blows: [Blow]) -> Text {
  claim is_plain(result) and spells_blows(result, blows)

  var text = ""
  for blow in blows { text.add(write_blow(blow)) }

  text
}

fn read_blows(text: [u8]) -> List<Blow>? {
  claim every wanted: List<Blow> {
    if spells_blows(text, wanted) { result == wanted }
  }

  if text.size % 5 != 0 { return none }

  var blows = List<Blow>()
  for i in 0..text.size / 5 {
    invariant blows.size == i
      and every j, blow in blows { read_blow(text[5 * j..5 * j + 5]) == blow }

    blows.push(try read_blow(text[5 * i..5 * i + 5]))
  }

  blows
}

spec fn spells_tilts(text: [u8], tilts: [Tilt?]) -> Bool {
  text.size == 2 * tilts.size
    and every i, held in tilts { spells_tilt(text[2 * i..2 * i + 2], held) }
}

fn write_tilts(tilts: [Tilt?]) -> Text {
  claim is_plain(result) and spells_tilts(result, tilts)

  var text = ""
  for tilt in tilts { text.add(write_tilt(tilt)) }

  text
}

fn read_tilts(text: [u8]) -> List<Tilt?>? {
  claim every wanted: List<Tilt?> {
    if spells_tilts(text, wanted) { result == wanted }
  }

  if text.size % 2 != 0 { return none }

  var tilts = List<Tilt?>()
  for i in 0..text.size / 2 {
    part = text[2 * i..2 * i + 2]
    tilts.push(if part == "--" { none } else { try read_tilt(part) })
  }

  tilts
}

fn write_layer(written: Layer) -> Text {
  claim not result.has('_') and read_layer(result) == written
  claim result.size == 2 + 5 * written.blows.size + 2 * written.tilts.size

  state = if written.is_muted { "m" } else { "p" }
  "{state}{write_blows(written.blows)}.{write_tilts(written.tilts)}"
}

fn read_layer(text: [u8]) -> Layer? {
  state = try text.first()
  if state is not 'm' | 'p' { return none }

  (blows, some(tilts)) = text[1..].cut('.') else return none
  Layer { blows: try read_blows(blows), tilts: try read_tilts(tilts), is_muted: state == 'm' }
}

pub fn write(looped: Loop) -> Text {
  claim read_back(result) == looped

  // The longest layer has its state and its dot, 100 blows of 5 characters, and 600 tilts of 2,
  // which is 20 a second for 30 seconds.
  spec longest_layer = 2 + 100 * 5 + 600 * 2

  // That's four such layers of 1,702, their underscores and 5 digits of length. It leaves over a
  // thousand of a link's 8,000 characters for the bowls and the address.
  claim result.size <= 6817

  parts = looped.layers.map(write_layer) + ["{looped.length}"]
  prove every it in looped.layers { write_layer(it).size <= longest_layer }
  prove parts[parts.size - 1].size <= 5
  prove every i in 0..parts.size - 1 { parts[i].size <= longest_layer }
  proof joined_size(parts, longest_layer)
  text = parts.join("_")
  prove text.parts('_').size == parts.size and every i, part in parts { text.parts('_')[i] == part }
  text
}

proof fn joined_size(parts: [Text], most: Int) {
  require parts.size >= 1 and every i in 0..parts.size - 1 { parts[i].size <= most }
  claim parts.join("_").size <= (parts.size - 1) * (most + 1) + parts[parts.size - 1].size

  if parts.size > 1 { joined_size(parts[1..], most) }
}

fn read_layers(parts: [Str]) -> List<Layer>? {
  claim every wanted: List<Layer> {
    if wanted.size == parts.size and every i, it in wanted { read_layer(parts[i]) == it } {
      result == wanted
    }
  }

  var layers = List<Layer>()
  for done, part in parts {
    invariant layers.size == done and every i, it in layers { read_layer(parts[i]) == it }

    layers.push(try read_layer(part))
  }

  layers
}

// The text may come from anyone. It's refused unless it keeps to all of a loop's limits.
pub fn read_back(text: Str) -> Loop? {
  parts = text.split('_').list()
  length = try Length.of(try (try parts.last()).to_int())
  Loop.of(length, try read_layers(parts[..parts.size - 1]))
}
