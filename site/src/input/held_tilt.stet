// The tilt that the player holds, by a drag or by the arrow keys.
import ../state/session
import ../vector { Vector }
import ./keyboard
import ./pointers

// This is none while they hold nothing. A drag overrides the keys.
pub live tilt: Vector? = pointers.tilt else keyboard.tilt

// The loop hears of a tilt as it changes, and not at the next frame.
task report_tilt {
  restart on @tilt

  session.hold(@tilt)
}

// A key or a button that's let go in another window is never reported.
task let_go_on_leaving {
  loop {
    await Window.wait_for(["blur"])
    keyboard.let_go()
    pointers.let_go()
  }
}
