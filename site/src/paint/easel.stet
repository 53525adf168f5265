// Keeps a canvas showing a value.
import browser
import ./brush { Pen }

// Paints in each frame where the value or the canvas's size has changed, so a still page is idle.
// `paint` gets the size in CSS pixels, which are what its pen draws in.
pub fn keep_painting<T: Equal + Copy + Owned>(
  canvas: HTMLCanvasElement,
  subject: fn() -> T,
  paint: fn(Pen, F64, F64, T),
) {
  pen = canvas.get_context("2d") else return
  var painted: (T, Int, Int, F64)? = none
  loop {
    (width, height) = (canvas.client_width, canvas.client_height)
    density = min(window.device_pixel_ratio, 2.0)
    wanted = (subject(), width, height, density)
    if painted != wanted and width > 0 and height > 0 {
      start_afresh(canvas, pen, F64(width), F64(height), density)
      paint(pen, F64(width), F64(height), wanted.0)
      painted = wanted
    }

    _ = await Window.next_frame()
  }
}

fn start_afresh(canvas: HTMLCanvasElement, pen: Pen, width: F64, height: F64, density: F64) {
  (across, down) = ((width * density).to_int_clamped(), (height * density).to_int_clamped())
  if canvas.width != across or canvas.height != down {
    canvas.width = across
    canvas.height = down
  }

  pen.set_transform(density, 0, 0, density, 0, 0)
  pen.clear_rect(0, 0, width, height)
  pen.line_cap = :round
  pen.line_join = :round
}
