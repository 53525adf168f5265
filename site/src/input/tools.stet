// The tool that's in the player's hand, and the bowl that Move has picked for the arrow keys.
import ../state/session
import ../tray { Seat }

pub table Tool | label: Str | hint: Str {
  mallet       | "Mallet"   | "Tap a bowl. Drag the tray to rock it while it rings."
  jug          | "Jug"      | "Hold a bowl to pour water in, and lower its note."
  siphon       | "Siphon"   | "Hold a bowl to drain it onto the tray, and raise its note."
  move         | "Move"     | "Drag a bowl to choose which neighbors it spills into."
}

pub var tool = Tool.mallet
var picked: Seat? = none

// The bowl that the arrow keys are moving. Without one, they tilt the tray.
pub live keyed_bowl: Seat? = if @picked is some(seat) and session.instrument.tray.bowls.has(seat) {
  seat
} else {
  none
}

pub fn pick_up(chosen: Tool) {
  @tool = chosen
  @picked = none
}

pub fn pick_bowl(seat: Seat) { @picked = seat }
