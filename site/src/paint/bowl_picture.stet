// Draws a steel bowl, and the water in it.
import browser
import math { pi }
import ../bowl { Bowl }
import ../camera { Camera, Disc }
import ../colors
import ../instrument { Instrument }
import ../notes
import ../tray { Seat }
import ../vector { Vector }
import ./brush { Pen, Stop }
import ./ringing_picture
import ./water_picture

const outer_steel: List<Stop> = [
  (0.0, "#2b3138"), (0.12, "#8b949c"), (0.27, "#e9edf0"), (0.38, "#7b848d"), (0.6, "#3d444c"),
  (0.8, "#a79d90"), (1.0, "#262b31"),
]

// Spun steel throws the lamp back in rays from the bottom of the bowl.
const inner_steel: List<Stop> = [
  (0.0, "#69727b"), (0.1, "#c3cad0"), (0.2, "#59626b"), (0.36, "#8d969e"), (0.48, "#4c555e"),
  (0.58, "#9aa3ab"), (0.66, "#5d666f"), (0.76, "#b4bcc3"), (0.825, "#fbfaf5"), (0.89, "#a3abb3"),
  (1.0, "#69727b"),
]

pub fn draw_mat(pen: Pen, camera: Camera, seat: Seat, bowl: Bowl) {
  (place, radius) = (bowl.spot.vector(), F64(bowl.size.radius))
  brush.fill_disc(pen, camera.disc(place, 0.0, radius * 0.94), colors.deep(seat))
  brush.stroke_disc(
    pen,
    camera.disc(place, 0.0, radius * 0.87),
    camera.scale,
    colors.bright(seat, 0.6),
  )
  brush.shade_disc(pen, camera.disc(place + Vector { x: 5.0, y: -8.0 }, 0.0, radius * 1.08), [
    (0.45, "rgb(0 0 0 / 0.75)"), (1.0, "rgb(0 0 0 / 0)"),
  ])
}

pub fn draw(pen: Pen, camera: Camera, seat: Seat, instrument: Instrument) {
  (bowl, ringing) = (instrument.tray.bowls[seat], instrument.ringing.get(seat))
  rim = camera.rim_of(bowl)
  radius = F64(bowl.size.radius) * camera.scale
  draw_outside(pen, camera, rim, radius)

  pen.save()
  brush.outline(pen, rim)
  pen.clip()
  draw_inside(pen, camera, bowl)
  if bowl.water > 0 {
    draw_water(pen, camera, bowl)
    brush.outline(pen, camera.surface_of(bowl))
    pen.clip()
    water_picture.draw_ripples(pen, camera, instrument.ripples, seat, 0.6 * F64(bowl.size.radius))
    if ringing is some(note) { ringing_picture.draw_shiver(pen, camera, bowl, note) }
  }

  pen.restore()

  draw_rim(pen, camera, rim)
  if ringing is some(note) { ringing_picture.draw_glow(pen, camera, seat, bowl, note) }
  draw_label(pen, camera, bowl)
}

fn draw_rim(pen: Pen, camera: Camera, rim: Disc) {
  brush.stroke_disc(pen, rim, 4.2 * camera.scale, "#59616a")
  pen.line_width = 2.6 * camera.scale
  pen.stroke_style = brush.conic(pen, rim.middle, 2.6, inner_steel)
  pen.stroke()
  brush.stroke(pen, 1.0 * camera.scale, "rgb(255 255 255 / 0.55)")
}

fn draw_outside(pen: Pen, camera: Camera, rim: Disc, radius: F64) {
  level = camera.up.angle() + pi / 2.0
  side = Vector.polar(radius, level)
  pen.begin_path()
  brush.add_arc(pen, brush.circle(rim.middle, radius), from: level, to: level + pi)
  pen.fill_style = brush.linear(pen, rim.middle - side, rim.middle + side, outer_steel)
  pen.fill()
  pen.fill_style =
    brush.radial(pen, rim.middle, radius, [(0.78, "rgb(40 20 8 / 0)"), (1.0, "rgb(40 20 8 / 0.6)")])
  pen.fill()
}

fn draw_inside(pen: Pen, camera: Camera, bowl: Bowl) {
  (place, radius) = (bowl.spot.vector(), F64(bowl.size.radius))
  bottom = camera.point(place, 0.0)
  pen.fill_style = brush.conic(pen, bottom, camera.up.angle() + pi / 2.0, inner_steel)
  pen.fill()
  pen.fill_style = brush.radial(pen, bottom, 1.45 * radius * camera.scale, [
    (0.0, "rgb(20 26 34 / 0.55)"),
    (0.75, "rgb(20 26 34 / 0.1)"),
    (1.0, "rgb(20 26 34 / 0.25)"),
  ])
  pen.fill()

  // These are the marks that the lathe left.
  for angle in [0.35, 0.62, 0.86, 1.08, 1.28, 1.44] {
    mark = camera.disc(place, radius * (1.0 - angle.cos()), radius * angle.sin())
    brush.stroke_disc(pen, mark, 0.7 * camera.scale, "rgb(255 255 255 / 0.12)")
  }
}

fn draw_water(pen: Pen, camera: Camera, bowl: Bowl) {
  surface = camera.surface_of(bowl)
  width = surface.along.length()
  brush.shade_disc(pen, surface, [
    (0.0, "rgb(8 74 112 / 0.92)"),
    (0.7, "rgb(22 118 156 / 0.84)"),
    (1.0, "rgb(84 186 212 / 0.68)"),
  ])

  // The lamp's reflection slides across the surface as it leans.
  glint = surface.middle + (Vector { x: -0.4, y: -0.42 } + bowl.slosh.position * 1.5) * width
  pen.fill_style = brush.radial(pen, glint, 0.75 * width, [
    (0.0, "rgb(235 252 255 / 0.6)"),
    (0.22, "rgb(190 236 250 / 0.22)"),
    (1.0, "rgb(190 236 250 / 0)"),
  ])
  pen.fill()
  brush.stroke(pen, 1.3 * camera.scale, "rgb(215 245 255 / 0.7)")

  pen.begin_path()
  brush.add_arc(pen, surface, from: -0.8, to: 0.8)
  brush.stroke(pen, 3.0 * camera.scale, "rgb(255 255 255 / {bowl.slosh.position.length() * 2.0})")
}

fn draw_label(pen: Pen, camera: Camera, bowl: Bowl) {
  radius = F64(bowl.size.radius)
  middle = camera.point(bowl.spot.vector(), radius * 0.55)
  pen.font = "600 {max(11.0, (10.0 + radius * 0.12) * camera.scale).to_fixed(1)}px Georgia, serif"
  pen.text_align = :center
  pen.text_baseline = :middle
  name = notes.name(bowl.note())
  pen.fill_style = "rgb(4 30 48 / 0.6)"
  pen.fill_text(name, middle.x, middle.y + 1.5)
  pen.fill_style = "#f4fbff"
  pen.fill_text(name, middle.x, middle.y)
}
