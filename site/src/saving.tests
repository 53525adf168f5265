fn written(tuning: Str, looped: Str? = none) -> Written { Written { tuning, looped } }

fn after_saving(tuning: Str) -> History {
  var history = History()
  history.note_save(written(tuning), false)
  history
}

test "a tab is tuned by opening, by a choice or by a change of tuning, and not by a loop" {
  expect History().is_tuned and History(restored: written("a")).is_tuned

  var history = after_saving("a")
  history.note_playing(written("a", looped: "a loop"))
  expect not history.is_tuned
  if each(true, false) { history.note_choice() } else { history.note_playing(written("b")) }

  expect history.is_tuned
}

test "a tab stays tuned until a save works, even if its old tuning comes back" {
  var history = after_saving("a")
  for tuning in ["b", "b", "a"] {
    history.note_playing(written(tuning))
    history.note_save(written(tuning), true)
    expect history.is_tuned
  }

  history.note_save(written("a"), false)
  expect not history.is_tuned
}
