// Small helpers for drawing on a canvas.
import browser
import math { tau }
import ../camera { Disc }
import ../vector { Vector }

pub type Pen = CanvasRenderingContext2D

// How far along a gradient a color comes, from 0 to 1.
pub type Stop = (F64, Text)

// Adds part of a disc's edge to the path.
pub fn add_arc(pen: Pen, disc: Disc, from: F64 = 0.0, to: F64 = tau) {
  pen.save()
  pen.transform(
    disc.across.x, disc.across.y, disc.along.x, disc.along.y, disc.middle.x, disc.middle.y,
  )
  pen.arc(0, 0, 1, from, to)
  pen.restore()
}

pub fn outline(pen: Pen, disc: Disc) {
  pen.begin_path()
  add_arc(pen, disc)
}

pub fn fill_disc(pen: Pen, disc: Disc, color: Str) {
  outline(pen, disc)
  pen.fill_style = color
  pen.fill()
}

// Fills a disc with rings of color, from its middle outward.
pub fn shade_disc(pen: Pen, disc: Disc, stops: [Stop]) {
  outline(pen, disc)
  pen.save()
  pen.transform(
    disc.across.x, disc.across.y, disc.along.x, disc.along.y, disc.middle.x, disc.middle.y,
  )
  pen.fill_style = radial(pen, Vector {}, 1.0, stops)
  pen.fill()
  pen.restore()
}

pub fn stroke(pen: Pen, width: F64, color: Str) {
  pen.line_width = width
  pen.stroke_style = color
  pen.stroke()
}

pub fn stroke_disc(pen: Pen, disc: Disc, width: F64, color: Str) {
  outline(pen, disc)
  stroke(pen, width, color)
}

pub fn line(pen: Pen, from: Vector, to: Vector, width: F64, color: Str) {
  pen.begin_path()
  pen.move_to(from.x, from.y)
  pen.line_to(to.x, to.y)
  stroke(pen, width, color)
}

pub fn circle(middle: Vector, radius: F64) -> Disc {
  Disc { middle, across: Vector { x: radius }, along: Vector { y: radius } }
}

pub fn linear(pen: Pen, from: Vector, to: Vector, stops: [Stop]) -> CanvasGradient {
  with_stops(pen.create_linear_gradient(from.x, from.y, to.x, to.y), stops)
}

pub fn radial(pen: Pen, middle: Vector, radius: F64, stops: [Stop]) -> CanvasGradient {
  with_stops(pen.create_radial_gradient(middle.x, middle.y, 0, middle.x, middle.y, radius), stops)
}

pub fn conic(pen: Pen, middle: Vector, angle: F64, stops: [Stop]) -> CanvasGradient {
  with_stops(pen.create_conic_gradient(angle, middle.x, middle.y), stops)
}

fn with_stops(gradient: CanvasGradient, stops: [Stop]) -> CanvasGradient {
  for (at, color) in stops { gradient.add_color_stop(at, color) }

  gradient
}
