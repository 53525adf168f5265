// The trays that have been put away to make room for another, oldest first, as `setup`
// has them.
import json { Json }

pub type Shelf { pub readonly trays: List<Text> = [] }
  // Nothing is ever pushed off the shelf.
  claim every method {
    every tray in old @trays { @trays.has(tray) }
  }

pub Shelf is Json

pub fn Shelf.new() -> Shelf { Shelf {} }

pub fn Shelf.add(edit self, tray: Str) {
  claim @trays.has(tray)
  claim if (old @trays).has(tray) { identical(self, old self) }

  if not @trays.has(tray) { @trays.push(tray) }
}
