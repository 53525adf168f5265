// Draws a bowl's note: the mallet that starts it, the glow of the rim, and the shiver of the water.
import browser
import ../bowl { Bowl }
import ../camera { Camera }
import ../colors
import ../instrument { Ringing }
import ../tray { Seat }
import ../vector { Vector }
import ./brush { Pen }

const halo_seconds = 0.9
const mallet_seconds = 0.4

pub fn draw_glow(pen: Pen, camera: Camera, seat: Seat, bowl: Bowl, ringing: Ringing) {
  rim = camera.rim_of(bowl)
  glow = ringing.strength.sqrt() * (0.85 + 0.15 * ringing.beat.cos())
  brush.outline(pen, rim)
  for (width, opacity) in [(17.0, 0.12), (9.0, 0.25), (3.5, 0.95)] {
    brush.stroke(pen, width * camera.scale, colors.bright(seat, opacity * glow))
  }

  spread = ringing.since_blow / halo_seconds
  if spread < 1.0 {
    halo = colors.bright(seat, 0.7 * ringing.strength * (1.0 - spread).powi(2))
    brush.stroke_disc(pen, rim.scaled(1.0 + 0.55 * spread.sqrt()), 2.0 * camera.scale, halo)
  }
}

// A ringing wall sends fine rings in across the water.
pub fn draw_shiver(pen: Pen, camera: Camera, bowl: Bowl, ringing: Ringing) {
  surface = camera.surface_of(bowl)
  for ring in 0..5 {
    inward = (F64(ring) + (ringing.since_blow * 2.5).floor_mod(1.0)) / 5.0
    color = "rgb(230 250 255 / {0.55 * ringing.strength * (1.0 - inward)})"
    brush.stroke_disc(pen, surface.scaled(1.0 - 0.5 * inward), camera.scale, color)
  }
}

// The mallet is only seen as it rebounds from the rim.
pub fn draw_mallet(pen: Pen, camera: Camera, bowl: Bowl, ringing: Ringing) {
  rebound = ringing.since_blow / mallet_seconds
  if rebound >= 1.0 { return }

  lift = Vector { x: 9.0 + 20.0 * rebound.sqrt(), y: -4.0 - 26.0 * rebound.sqrt() }
  head = camera.rim_of(bowl).edge(0.2) + lift * camera.scale
  handle = head + Vector.polar(115.0 * camera.scale, 0.75 + 0.3 * rebound)
  pen.global_alpha = 1.0 - rebound * rebound
  brush.line(pen, head, handle, 4.5 * camera.scale, "#d9b98a")
  brush.shade_disc(pen, brush.circle(head, 11.0 * camera.scale), [
    (0.2, "#fff4e0"), (1.0, "#bfa988"),
  ])
  pen.global_alpha = 1.0
}
