// What becomes of a save that the browser refuses. Its slot then holds the unsaved value, and stops
// taking other tabs' saves, so those are looked for here.
import storage
import ./filling
import ./keeping
import ./styling

// Each is named for its slot's key.
pub type Part = knots | album | design

// `seen` is the text that the browser last had. It's newer if it was saved after the refusal.
data Refused { seen: Text?, is_newer: Bool = false }

var refused = Map<Part, Refused>()

live other_tabs = storage.watch("", on.outside_change: catch_up())

// Call this after each save.
pub fn note(part: Part, has_failed: Bool) {
  if has_failed {
    @refused[part] = Refused { seen: Storage.get(:local, part.name) }
  } else {
    _ = @refused.swap_remove(part)
  }
}

// The tab may have missed another's save.
pub fn catch_up() {
  for part in Part.all {
    text = Storage.get(:local, part.name)
    if @refused.get(part) is some(it) and it.seen != text {
      @refused[part] = Refused { seen: text, is_newer: true }
    }
  }
}

// What another tab has saved since this tab's last save was refused.
pub fn newer<T: Owned>(part: Part, read: fn(Str) -> T?) -> T? {
  it = try @refused.get(part)
  if it.is_newer { read(try it.seen) } else { none }
}

// Saves whatever has been refused. Call this after a change, even one that had nothing to save.
pub fn retry() {
  // A knot has to be in the saved album before it leaves the card.
  filling.retry()
  keeping.retry()
  styling.retry()
}
