// Draws the score. Time runs to the left, and each bowl is a pair of lines that swell as it rings.
import browser
import ../colors
import ../labels { line_height }
import ../notes { semitone }
import ../pitch { Tones }
import ../score { Score, span_seconds }
import ../tray { Seat, Tray }
import ../vector { Vector }
import ./brush { Pen }

// The names stand to the right of the lines, in columns of this width.
const name_gap = 7.0
const name_width = 33.0

// The part of the canvas that the lines are drawn in.
data Sheet { width: F64, height: F64 }

pub fn draw(pen: Pen, width: F64, height: F64, score: Score, tray: Tray) {
  names = names_of(tray)
  columns = labels.columns_for(names.size, height.to_int_clamped())
  sheet = Sheet { width: width - name_gap - name_width * F64(columns), height }
  draw_keys(pen, sheet, score)
  draw_names(pen, sheet, score, names)
  for seat, bowl in tray.bowls {
    draw_mark(pen, sheet, score, seat, bowl.marked_pitch())
    outline_ribbon(pen, sheet, score, seat, tones => tones.lower)
    ink(pen, seat, 0.6)
    outline_ribbon(pen, sheet, score, seat, tones => tones.upper)
    ink(pen, seat, 1.0)
  }
}

// Each note has a band, which is pale where a piano has a white key.
fn draw_keys(pen: Pen, sheet: Sheet, score: Score) {
  band = sheet.height * F64(semitone) / F64(score.high - score.low)
  pen.fill_style = "rgb(255 255 255 / 0.035)"
  for note in notes.nearest(score.low)..=notes.nearest(score.high) {
    if note.floor_mod(12) is 1 | 3 | 6 | 8 | 10 { continue }
    middle = score.depth_of(note * semitone) * sheet.height
    pen.fill_rect(0, middle - band / 2.0 + 0.5, sheet.width, band - 1.0)
  }
}

// A dotted line stays where the bowl was tuned, to show how far it wanders.
fn draw_mark(pen: Pen, sheet: Sheet, score: Score, seat: Seat, pitch: Int) {
  y = score.depth_of(pitch) * sheet.height
  pen.set_line_dash([1.0, 5.0])
  brush.line(
    pen,
    Vector { y },
    Vector { x: sheet.width, y },
    1.0,
    colors.bright(seat, opacity: 0.7),
  )
  pen.set_line_dash([])
}

// The notes that the bowls are tuned to, from the highest down. Bowls on one note share its name.
fn names_of(tray: Tray) -> List<(Int, Seat)> {
  var seats = Map<Int, Seat>()
  for seat, bowl in tray.bowls { seats[notes.nearest(bowl.marked_pitch())] = seat }

  seats.map((note, seat) => (note, seat)).sorted_by(((note, _)) => -note)
}

fn draw_names(pen: Pen, sheet: Sheet, score: Score, names: [(Int, Seat)]) {
  half_line = F64(line_height) / 2.0
  tops = names.map(((note, _)) => {
    (score.depth_of(note * semitone) * sheet.height - half_line).round().to_int_clamped()
  })

  pen.font = "600 13px Georgia, serif"
  pen.text_baseline = :middle
  for i, place in labels.arrange(tops, sheet.height.to_int_clamped()) {
    (note, seat) = names[i]
    x = sheet.width + name_gap + name_width * F64(place.column)
    pen.fill_style = colors.bright(seat)
    pen.fill_text(notes.name(note), x, F64(place.top) + half_line)
  }
}

fn outline_ribbon(pen: Pen, sheet: Sheet, score: Score, seat: Seat, tone_of: fn(Tones) -> Int) {
  var edge = List<(Vector, F64)>()
  for i, column in score.columns {
    sung = column.voices.get(seat) else continue
    y = score.depth_of(tone_of(sung.tones)) * sheet.height
    half_width = 0.1 + 2.6 * sung.strength

    // Nothing was happening before the oldest column, so its line runs on to the left.
    if i == 0 { edge.push((Vector { x: -sheet.width, y }, half_width)) }
    edge.push((Vector { x: sheet.width * (1.0 - column.age / span_seconds), y }, half_width))
  }

  pen.begin_path()
  for (point, half_width) in edge { pen.line_to(point.x, point.y - half_width) }
  for (point, half_width) in reverse edge { pen.line_to(point.x, point.y + half_width) }
}

// A ribbon has no width where it's steep, so it's outlined as well as filled.
fn ink(pen: Pen, seat: Seat, opacity: F64) {
  pen.fill_style = colors.bright(seat, opacity: opacity)
  pen.fill()
  brush.stroke(pen, 0.8, colors.bright(seat, opacity: 0.6 * opacity))
}
