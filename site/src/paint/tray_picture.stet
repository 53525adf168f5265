// Draws the wooden tray, its brass lip, its cords and the water that lies on it.
import browser
import math { pi, tau }
import ../camera { Camera }
import ../tray
import ../vector { Vector }
import ./brush { Pen, Stop }

const radius = F64(tray.radius)
const lip_height = 9.0
const lip_width = 9.0
const thickness = 10.0

const brass: List<Stop> = [
  (0.0, "#7a5423"), (0.1, "#d9ad5c"), (0.22, "#fbe7b0"), (0.36, "#a97a34"), (0.5, "#6e4b1f"),
  (0.64, "#e7c276"), (0.8, "#8f6429"), (0.9, "#c79a4b"), (1.0, "#7a5423"),
]

// Where the three cords are tied, as angles round the tray.
pub const back_cords = [-pi / 2.0]
pub const front_cords = [pi / 9.0, pi - pi / 9.0]

pub fn draw_base(pen: Pen, camera: Camera, tilt: Vector) {
  brush.shade_disc(pen, camera.disc(Vector {}, -48.0, radius + 26.0), [
    (0.75, "rgb(0 0 0 / 0.5)"), (1.0, "rgb(0 0 0 / 0)"),
  ])
  for height in [-thickness, -thickness / 2.0, 0.0, lip_height / 2.0] {
    brush.fill_disc(pen, camera.disc(Vector {}, height, radius + lip_width), "#4b3213")
  }

  brush.fill_disc(pen, camera.disc(Vector {}, 0.0, radius), "#2a160d")
  draw_wood(pen, camera, tilt)
}

fn draw_wood(pen: Pen, camera: Camera, tilt: Vector) {
  floor = camera.disc(Vector {}, 0.0, radius)
  lamp = camera.point(Vector { x: -60.0, y: 40.0 } - tilt * 150.0, 0.0)
  brush.outline(pen, floor)
  pen.fill_style = brush.radial(pen, lamp, 1.5 * radius * camera.scale, [
    (0.0, "#7d4a2a"), (0.55, "#512d19"), (1.0, "#26130b"),
  ])
  pen.fill()

  // The rings of the wood's grain are uneven, and off center.
  for ring in 1..22 {
    wander = Vector.polar(5.0, F64(ring) * 0.5)
    grain = camera.disc(wander, 0.0, F64(ring) * 13.0 + 4.0 * (F64(ring) * 2.3).sin())
    brush.stroke_disc(pen, grain, camera.scale * F64(1 + ring % 3), "rgb(20 8 2 / 0.13)")
  }
}

// The puddle gathers along the lip, and runs to the low side. It covers the tray at three liters.
pub fn draw_puddle(pen: Pen, camera: Camera, puddle: Int, tilt: Vector) {
  if puddle == 0 { return }

  width = radius * min(F64(puddle) / 3000.0, 1.0).sqrt() * 0.6
  dry_middle = (tilt + Vector { y: 0.5 }) * -(width + 4.0)
  pen.save()
  brush.outline(pen, camera.disc(Vector {}, 0.0, radius))
  pen.clip()
  add_shore(pen, camera, dry_middle, radius - width * 0.7)
  pen.fill_style = "rgb(52 160 210 / 0.55)"
  pen.fill(:evenodd)
  pen.begin_path()
  add_shore(pen, camera, dry_middle, radius - width * 0.7)
  brush.stroke(pen, 1.5 * camera.scale, "rgb(205 240 255 / 0.55)")
  pen.restore()
}

fn add_shore(pen: Pen, camera: Camera, middle: Vector, reach: F64) {
  for i in 0..=96 {
    angle = tau * F64(i) / 96.0
    bays = 3.0 * (5.0 * angle).sin() + 2.0 * (9.0 * angle + 1.0).sin()
    point = camera.point(middle + Vector.polar(reach + bays, angle), 0.0)
    if i == 0 { pen.move_to(point.x, point.y) } else { pen.line_to(point.x, point.y) }
  }
}

pub fn draw_lip(pen: Pen, camera: Camera, tilt: Vector) {
  top = camera.disc(Vector {}, lip_height, radius + lip_width)
  brush.outline(pen, top)
  brush.add_arc(pen, camera.disc(Vector {}, lip_height, radius))
  pen.fill_style = brush.conic(pen, top.middle, 0.4 + 0.5 * tilt.x, brass)
  pen.fill(:evenodd)
}

// The cords meet at a hook that's far above the picture.
pub fn draw_cords(pen: Pen, camera: Camera, angles: [F64], hook: Vector) {
  for angle in angles {
    knot = camera.point(Vector.polar(radius + lip_width / 2.0, angle), lip_height + 7.0)
    brush.line(pen, knot, hook, 3.2 * camera.scale, "#6b5a41")
    pen.set_line_dash([2.0 * camera.scale, 4.0 * camera.scale])
    brush.line(pen, knot, hook, 2.0 * camera.scale, "#c8b48c")
    pen.set_line_dash([])
    brush.stroke_disc(pen, brush.circle(knot, 5.0 * camera.scale), 2.4 * camera.scale, "#e7c276")
  }
}
