// Draws the whole tray, from back to front.
import browser
import ../camera { Camera }
import ../flow { Flow }
import ../instrument { Instrument }
import ../vector { Vector }
import ./bowl_picture
import ./brush { Pen }
import ./flow_picture
import ./ringing_picture
import ./tray_picture
import ./water_picture

pub fn draw(pen: Pen, width: F64, height: F64, instrument: Instrument, flows: [Flow]) {
  (tray, tilt) = (instrument.tray, instrument.swing.tilt())
  camera = Camera(width, height, tilt)
  hook = Vector { x: width / 2.0, y: height / 2.0 - 2600.0 * camera.scale }
  seats = tray.seats().sorted_by(seat => tray.bowls[seat].spot.y)

  tray_picture.draw_base(pen, camera, tilt)
  tray_picture.draw_puddle(pen, camera, tray.puddle, tilt)
  water_picture.draw_ripples(pen, camera, instrument.ripples, none, 0.0)
  for seat in seats { bowl_picture.draw_mat(pen, camera, seat, tray.bowls[seat]) }

  tray_picture.draw_lip(pen, camera, tilt)
  tray_picture.draw_cords(pen, camera, tray_picture.back_cords, hook)
  for seat in seats {
    bowl_picture.draw(pen, camera, seat, instrument)
    for flow in flows {
      if flow.seat == seat { flow_picture.draw(pen, camera, tray.bowls[seat], flow) }
    }
  }

  water_picture.draw_drops(pen, camera, tray)
  for seat, ringing in instrument.ringing {
    if tray.bowls.get(seat) is some(bowl) {
      ringing_picture.draw_mallet(pen, camera, bowl, ringing)
    }
  }

  tray_picture.draw_cords(pen, camera, tray_picture.front_cords, hook)
}
