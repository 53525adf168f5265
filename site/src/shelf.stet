// The trays that have been put away to make room for another, and the rule for which those are.
import json { Json }
import ./setup { Written }

// Each is a setup's text, and the oldest is first.
pub type Shelf { pub readonly trays: List<Text> = [] }
  // Nothing is ever pushed off the shelf.
  claim every method {
    every tray in old @trays { @trays.has(tray) }
  }

pub Shelf is Json

pub fn Shelf.new() -> Shelf { Shelf {} }

pub fn Shelf.add(edit self, tray: Str) {
  claim @trays.has(tray)
  claim if (old @trays).has(tray) { identical(self, old self) }

  if not @trays.has(tray) { @trays.push(tray) }
}

// Whether a tuning or a loop would be lost if `next` took its place. A plain chord isn't, since it
// can always be chosen again. When a tab overwrites the save, `before` is what it was playing when
// it last saved. That isn't lost either: the player has changed it on purpose, or it's shelved.
pub fn needs_shelving(replaced: Written, next: Written, before: Written? = none) -> Bool {
  // A tuning or a loop is never just dropped, unless it's a plain chord.
  claim result
    or replaced.looped is none
    or [next, before else next].any(it => it.looped == replaced.looped)
  claim result
    or setup.chord_written_as(replaced.tuning) is not none
    or [next, before else next].any(it => it.tuning == replaced.tuning)

  // Changing only a tab's own loop doesn't fill the shelf.
  claim if replaced.tuning == next.tuning and replaced.looped == before?.looped { not result }

  keeps_tuning = replaced.tuning == next.tuning
    or replaced.tuning == before?.tuning
    or setup.chord_written_as(replaced.tuning) is not none
  keeps_loop =
    replaced.looped is none or replaced.looped == next.looped or replaced.looped == before?.looped
  not (keeps_tuning and keeps_loop)
}
