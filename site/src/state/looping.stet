// What the page says about the loop as it's recorded and changed.
import widgets/toasts
import ./cupboard
import ./session

pub fn record() {
  if session.looper.recording == :off and not session.looper.has_room() {
    say_no_room()
  } else {
    session.record()
  }
}

pub action remove(index: Size) {
  overlap if running

  removed = session.remove_layer(index)
  while await toasts.show_with_button("Layer {index + 1} was removed.", "Undo") {
    if session.looper.has_room_for(removed) {
      cupboard.put_layer_back(removed)
      return
    }

    say_no_room()
  }
}

fn say_no_room() {
  toasts.show("Four layers is the most. Remove one to make room.", kind: :warning)
}

task say_when_full {
  run while session.looper.recording is :running(draft) and draft.layer.is_full()

  toasts.show("This layer is full. It keeps its first 100 blows.", kind: :warning)
}
