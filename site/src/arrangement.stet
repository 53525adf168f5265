// A tray as the player tuned it, in a line of text that's short enough for a link. Each bowl is
// "seat.centimeters.x.y.milliliters", and they're joined by underscores.
import ./bowl { Bowl, Spot }
import ./sizes { BowlSize }
import ./tray { Amount, Seat, Tray }

// One bowl's part of the text.
data Entry { seat: Seat, size: BowlSize, spot: Spot, water: Amount }

fn entry_for(seat: Seat, bowl: Bowl) -> Entry {
  Entry { seat, size: bowl.size, spot: bowl.spot, water: bowl.mark }
}

fn entries_of(from: Tray) -> List<Entry> {
  from.seats().map(seat => entry_for(seat, from.bowls[seat]))
}

// Spills aren't written, so the text only changes when the player changes something.
pub fn write(from: Tray) -> Text {
  claim read_back(result) is some(laid) and is_filled_to_marks(from, laid)

  entries = entries_of(from)
  prove are_entries_of(from, entries)
  prove every _, bowl in from.bowls { is_in_reach(bowl.spot) }
  prove every entry in entries { is_in_reach(entry.spot) }
  write_entries(entries)
}

fn write_entries(entries: [Entry]) -> Text {
  proved require every entry in entries { is_in_reach(entry.spot) }
  claim if read_entries(result) returns found { found == entries }

  entries.map(write_entry).join("_")
}

fn write_entry(entry: Entry) -> Text {
  claim not result.is_empty() and not result.has('_')
  claim if is_in_reach(entry.spot) { read_entry(result) == entry }

  "{entry.seat}.{entry.size.centimeters()}.{entry.spot.x}.{entry.spot.y}.{entry.water}"
}

spec fn is_in_reach(spot: Spot) -> Bool {
  spot.x.abs() <= tray.radius and spot.y.abs() <= tray.radius
}

// There's one entry for each of the tray's bowls.
spec fn are_entries_of(from: Tray, entries: [Entry]) -> Bool {
  (every entry in entries {
    from.bowls.get(entry.seat) is some(bowl) and entry == entry_for(entry.seat, bowl)
  })
    and (every seat, _ in from.bowls {
      any entry in entries { entry.seat == seat }
    })
    and every i in 0..entries.size {
      every j in 0..i { entries[j].seat != entries[i].seat }
    }
}

// The same bowls stand in the same places, and each holds the water of its mark.
spec fn is_filled_to_marks(from: Tray, laid: Tray) -> Bool {
  is_part_of(from, laid) and every seat, _ in from.bowls { laid.bowls.has(seat) }
}

spec fn is_part_of(from: Tray, laid: Tray) -> Bool {
  every seat, now in laid.bowls {
    from.bowls.get(seat) is some(was)
      and now.size == was.size
      and now.spot == was.spot
      and now.water == was.mark
      and now.mark == was.mark
  }
}

// So neither time nor retuning changes what's saved, or what a link holds.
pub proof fn spills_are_not_written(was: Tray, now: Tray) {
  require tray.is_arranged_alike(was, now)
  claim write(now) == write(was)

  prove identical(entries_of(now), entries_of(was))
}

// `later` is any tray that time, the mop and Retune can make of the one that was kept. Retune and
// the text both give each bowl the water that it held when its chord was kept.
pub proof fn a_kept_chord_comes_back(pressed: Tray, later: Tray) {
  require tray.is_arranged_alike(kept(pressed), later)
  claim every seat, bowl in pressed.bowls { retuned(later).water_in(seat) == bowl.water }
  claim if write(later) returns text {
    read_back(text) is some(opened)
      and every seat, bowl in pressed.bowls { opened.water_in(seat) == bowl.water }
  }
}

// A claim can't make a call that edits, so these make it on a copy.
fn kept(from: Tray) -> Tray {
  var changed = copy from
  changed.keep_chord()
  changed
}

fn retuned(from: Tray) -> Tray {
  var changed = copy from
  changed.retune()
  changed
}

// The text may come from anyone. It's refused unless every bowl fits on the tray, and its water in
// it.
pub fn read_back(text: Str) -> Tray? { lay_out(try read_entries(text)) }

fn lay_out(entries: [Entry]) -> Tray? {
  claim every from: Tray {
    if are_entries_of(from, entries) { result is some(laid) and is_filled_to_marks(from, laid) }
  }

  var laid = Tray()
  for done, entry in entries {
    invariant every seat: Seat {
      laid.bowls.has(seat) == any i in 0..done { entries[i].seat == seat }
    }

    invariant every from: Tray {
      if are_entries_of(from, entries) { is_part_of(from, laid) }
    }

    Entry { seat, size, spot, water } = entry
    prove every from: Tray {
      if laid.has_room(seat, size, spot) returns has_room {
        has_room or not are_entries_of(from, entries)
      }
    } by {
      if are_entries_of(from, entries) { a_part_has_room(from, laid, seat) }
    }

    if water > size.capacity or not laid.set_down(seat, size, spot) { return none }
    laid.pour(seat, water)
  }

  laid
}

proof fn a_part_has_room(from: Tray, laid: Tray, seat: Seat) {
  require is_part_of(from, laid) and from.bowls.has(seat)
  claim laid.has_room(seat, from.bowls[seat].size, from.bowls[seat].spot)
}

fn read_entries(text: Str) -> List<Entry>? {
  claim if text.is_empty() { result is some(entries) and entries.is_empty() }
  claim every wanted: List<Entry> {
    if not text.is_empty() and wanted.size == text.parts('_').size and every i, it in wanted {
      if read_entry(text.parts('_')[i]) returns found { found == it }
    } {
      result == wanted
    }
  }

  var entries = List<Entry>()
  if text.is_empty() { return entries }

  parts = text.split('_').list()
  for done, part in parts {
    invariant entries.size == done and every i, it in entries {
      read_entry(parts[i]) returns _ and read_entry(parts[i]) == it
    }

    entries.push(try read_entry(part))
  }

  entries
}

fn read_entry(text: [u8]) -> Entry? {
  [seat_text, width, x, y, water_text] = text.split('.').list() else return none
  Entry {
    seat: try Seat.of(try seat_text.to_int()),
    size: try BowlSize.all.first_where(size => size.centimeters() == width.to_int()),
    spot: Spot { x: try distance(x), y: try distance(y) },
    water: try Amount.of(try water_text.to_int()),
  }
}

fn distance(text: [u8]) -> Int? {
  millimeters = try text.to_int()
  if -tray.radius <= millimeters <= tray.radius { millimeters } else { none }
}
