// Tells the player when they meet one of a loop's limits.
import widgets/toasts
import ./session

pub fn record_if_room() {
  if session.looper.recording == :off and not session.looper.has_room() {
    say_no_room()
  } else {
    session.record()
  }
}

pub fn say_no_room() {
  toasts.show("Four layers is the most. Remove one to make room.", kind: :warning)
}

task say_when_full {
  run while session.looper.recording is :running(draft) and draft.layer.is_full()

  toasts.show("This layer is full. It keeps its first 100 blows.", kind: :warning)
}
