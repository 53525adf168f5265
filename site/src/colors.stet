// Each seat has a hue, which its mat, its card and its line in the score all share.
import ./tray { Seat }

const hues = [12, 42, 88, 165, 212, 268, 325]

pub fn hue(seat: Seat) -> Int { hues[seat] }

pub fn bright(seat: Seat, opacity: F64 = 1.0) -> Text { "hsl({hue(seat)} 90% 70% / {opacity})" }
pub fn deep(seat: Seat) -> Text { "hsl({hue(seat)} 48% 36%)" }
