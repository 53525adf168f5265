// A tray as the player tuned it, in a line of text that's short enough for a link. Each bowl is
// "seat.centimeters.x.y.milliliters", and they're joined by underscores.
import ./bowl { Spot }
import ./sizes { BowlSize }
import ./tray { Amount, Seat, Tray }

// Spills aren't written, so the text only changes when the player changes something.
pub fn write(from: Tray) -> Text {
  from.seats()
    .map(seat => {
      bowl = from.bowls[seat]
      "{seat}.{bowl.size.centimeters()}.{bowl.spot.x}.{bowl.spot.y}.{bowl.mark}"
    })
    .join("_")
}

// So neither time nor retuning changes what's saved, or what a link holds.
pub proof fn spills_are_not_written(was: Tray, now: Tray) {
  require tray.is_arranged_alike(was, now)
  claim write(now) == write(was)
}

// `later` is any tray that time, the mop and Retune can make of the one that was kept. Retune gives
// each bowl the water that it held when its chord was kept.
pub proof fn a_kept_chord_comes_back(pressed: Tray, later: Tray) {
  require tray.is_arranged_alike(kept(pressed), later)
  claim every seat, bowl in pressed.bowls { retuned(later).water_in(seat) == bowl.water }
}

// A claim can't make a call that edits, so these make it on a copy.
fn kept(from: Tray) -> Tray {
  var changed = copy from
  changed.keep_chord()
  changed
}

fn retuned(from: Tray) -> Tray {
  var changed = copy from
  changed.retune()
  changed
}

// The text may come from anyone. It's refused unless every bowl fits on the tray, and its water in
// it.
pub fn read_back(text: Str) -> Tray? {
  var laid = Tray()
  if text.is_empty() { return laid }

  for entry in text.split('_') {
    [seat_text, width, x, y, water_text] = entry.split('.').list() else return none
    seat = try Seat.of(try seat_text.to_int())
    size = try BowlSize.all.first_where(size => size.centimeters() == width.to_int())
    spot = Spot { x: try distance(x), y: try distance(y) }
    water = try Amount.of(try water_text.to_int())
    if water > size.capacity or not laid.set_down(seat, size, spot) { return none }
    laid.pour(seat, water)
  }

  laid
}

fn distance(text: Str) -> Int? {
  millimeters = try text.to_int()
  if -tray.radius <= millimeters <= tray.radius { millimeters } else { none }
}
