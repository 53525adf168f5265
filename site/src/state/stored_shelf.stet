// Stores the shelf in the browser, where every tab shares it.
import storage
import ../setup { Written }
import ../shelf { Shelf }

live stored = storage.slot("shelf", Shelf())
pub live trays = @stored.value.trays

pub fn add(written: Written) {
  text = written.text()
  @stored.change(it => it.add(text))
}

// Returns false if the browser has no room for the shelf, even at another try.
pub fn ensure_saved() -> Bool {
  if @stored.has_failed {
    @stored.change(_ => {})
  }

  not @stored.has_failed
}
