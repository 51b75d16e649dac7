// Saves a slot, and keeps track of it if the browser refuses. The slot then holds the unsaved
// value, and stops taking other tabs' saves, so those are looked for here.
import json { Json }
import storage

// The parts that are saved, each under its slot's key. The album is first, and so is retried first,
// since a knot has to be in the saved album before it leaves the card.
pub table Part | storage_key: Str {
  album        | "album"
  card         | "knots"
  design       | "design"
}

// `seen` is the text that the browser last had. It's newer if it was saved after the refusal.
data Refused { seen: Text?, is_newer: Bool = false }

var refused = Map<Part, Refused>()

live other_tabs = storage.watch("", on.outside_change: look_for_newer())

// The slot's own `change` is no use, as it goes on failing once another tab has saved after a
// refusal.
pub fn save<T: Json + Copy + Owned>(part: Part, slot: storage.slot<T>, value: T) {
  slot.set(value)
  if slot.has_failed {
    @refused[part] = Refused { seen: Storage.get(:local, part.storage_key) }
  } else {
    _ = @refused.swap_remove(part)
  }
}

pub fn is_refused(part: Part) -> Bool { @refused.has(part) }

pub fn look_for_newer() {
  for part in @refused.keys() {
    text = Storage.get(:local, part.storage_key)
    if text != @refused[part].seen { @refused[part] = Refused { seen: text, is_newer: true } }
  }
}

// What another tab has saved since this tab's last save was refused.
pub fn newer<T: Owned>(part: Part, read: fn(Str) -> T?) -> T? {
  it = try @refused.get(part)
  if it.is_newer { read(try it.seen) } else { none }
}
