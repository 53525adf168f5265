// Draws water that's on its way somewhere.
import browser
import ../camera { Camera }
import ../drop { Drop }
import ../instrument { Ripple }
import ../tray { Seat, Tray }
import ../vector { Vector }
import ./brush { Pen }

pub fn draw_drops(pen: Pen, camera: Camera, tray: Tray) {
  for drop in tray.drops {
    // A drop that's bound for a bowl is only seen as far as its water.
    end_height = if tray.catcher(drop) is some(seat) {
      0.7 * F64(tray.bowls[seat].size.radius)
    } else {
      0.0
    }

    head = on_arc(camera, drop, end_height, drop.progress)
    tail = on_arc(camera, drop, end_height, max(drop.progress - 0.12, 0.0))
    width = 5.0 * F64(drop.amount).cbrt() * camera.scale
    brush.line(pen, tail, head, width * 0.6, "rgb(120 205 235 / 0.6)")
    brush.fill_disc(pen, brush.circle(head, width * 0.6), "#8fdcf5")
    brush.fill_disc(
      pen,
      brush.circle(head - Vector { x: 0.15, y: 0.2 } * width, width * 0.22),
      "#fff",
    )
  }
}

fn on_arc(camera: Camera, drop: Drop, end_height: F64, progress: F64) -> Vector {
  fall = (end_height - drop.height) * progress * progress
  hop = 130.0 * progress * (1.0 - progress)
  camera.point(drop.from + (drop.to.vector() - drop.from) * progress, drop.height + fall + hop)
}

// Draws the ripples that are in one seat's bowl, or else those on the tray.
pub fn draw_ripples(pen: Pen, camera: Camera, ripples: [Ripple], seat: Seat?, height: F64) {
  for ripple in ripples {
    if ripple.splash.seat != seat { continue }
    ring = camera.disc(ripple.splash.drop.to.vector(), height, 3.0 + 20.0 * ripple.progress.sqrt())
    color = "rgb(205 240 255 / {0.7 * (1.0 - ripple.progress)})"
    brush.stroke_disc(pen, ring, 1.3 * camera.scale, color)
  }
}
