// Draws the jug and the siphon while they're in use.
import browser
import ../bowl { Bowl }
import ../camera { Camera }
import ../flow { Flow }
import ../vector { Vector }
import ./brush { Pen }

const stream_color = "rgb(130 210 240 / 0.85)"

// These are in millimeters from the tip of the jug's spout.
const jug_shape = "M0 0 Q14 -2 22 -20 L30 -46 Q44 -40 60 -50 Q92 -70 112 -40 Q126 -12 104 8 Q80 26 56 10 Q36 -2 20 3 Z"
const handle_shape = "M38 -46 Q50 -86 88 -58"

pub fn draw(pen: Pen, camera: Camera, bowl: Bowl, flow: Flow) {
  match flow.way {
    :jug => draw_jug(pen, camera, bowl, flow)
    :siphon => draw_siphon(pen, camera, bowl, flow)
  }
}

fn draw_jug(pen: Pen, camera: Camera, bowl: Bowl, flow: Flow) {
  (place, radius) = (bowl.spot.vector(), F64(bowl.size.radius))
  landing = camera.point(place + Vector { x: 0.45 * radius }, 0.5 * radius)
  spout = landing + Vector { x: 16.0, y: -62.0 } * camera.scale
  draw_rings(pen, camera, landing, flow)
  pen.begin_path()
  pen.move_to(spout.x, spout.y)
  pen.quadratic_curve_to(landing.x, spout.y + 8.0 * camera.scale, landing.x, landing.y)
  brush.stroke(pen, (2.0 + 4.5 * flow.strength()) * camera.scale, stream_color)

  pen.save()
  pen.translate(spout.x, spout.y)
  pen.scale(0.8 * camera.scale, 0.8 * camera.scale)
  pen.rotate(0.25 - 0.3 * flow.strength())
  pen.line_width = 7
  pen.stroke_style = "#a85f38"
  pen.stroke(Path2D(handle_shape))
  pen.fill_style = brush.radial(pen, Vector { x: 72.0, y: -36.0 }, 70.0, [
    (0.0, "#f3b98d"), (0.45, "#c4713f"), (1.0, "#6e3519"),
  ])
  pen.fill(Path2D(jug_shape), :nonzero)
  pen.restore()
}

// The tube goes from the water, over the front of the rim and down to the tray.
fn draw_siphon(pen: Pen, camera: Camera, bowl: Bowl, flow: Flow) {
  (place, radius) = (bowl.spot.vector(), F64(bowl.size.radius))
  outward = Vector.polar(radius, 0.9)
  inlet = camera.point(place + outward * 0.45, 0.45 * radius)
  bend = camera.point(place + outward * 1.15, 3.0 * radius)
  outlet = camera.point(place + outward * 1.3, 0.0)
  draw_rings(pen, camera, outlet, flow)
  pen.begin_path()
  pen.move_to(inlet.x, inlet.y)
  pen.quadratic_curve_to(bend.x, bend.y, outlet.x, outlet.y)
  brush.stroke(pen, 9.0 * camera.scale, "rgb(240 250 255 / 0.6)")
  if bowl.water == 0 { return }

  pen.set_line_dash([9.0 * camera.scale, 7.0 * camera.scale])
  pen.line_dash_offset = -90.0 * flow.seconds * camera.scale
  brush.stroke(pen, 5.0 * camera.scale, "#1f8fc0")
  pen.set_line_dash([])
}

fn draw_rings(pen: Pen, camera: Camera, middle: Vector, flow: Flow) {
  for ring in 0..3 {
    spread = (2.0 * flow.seconds + F64(ring) / 3.0).floor_mod(1.0)
    disc = camera.disc(camera.place_at(middle, 0.0), 0.0, 3.0 + 18.0 * spread)
    brush.stroke_disc(pen, disc, 1.3 * camera.scale, "rgb(215 245 255 / {0.8 * (1.0 - spread)})")
  }
}
