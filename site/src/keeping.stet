// The state of the collection, which is kept in the browser.
import json { Json }
import storage
import extra/sortable
import widgets/toasts
import ./collection { Collection, Refusal }
import ./knot { Knot }
import ./waves { Setting }

data Saved { settings: List<Setting> = [] }
Saved is Json

live saved = storage.slot("knots", Saved {})

// This lags behind if the tab has missed another's save. So each edit, and what it keeps for Undo,
// goes by the newest settings, which `change` hands it.
pub live kept = Collection(@saved.value.settings)

// Returns why the collection refused the knot, or none if it was hung.
pub fn hang(knot: Knot, position: Size = collection.capacity) -> ignorable Refusal? {
  @saved.change(it => {
    var newest = Collection(it.settings)
    it.settings = newest.settings()
    refusal = newest.add(knot)
    if refusal is none {
      it.settings.insert(min(position, it.settings.size), knot.setting)
    }

    refusal
  })
}

pub fn reorder(move: sortable.Move<Setting>) {
  @saved.change(it => {
    // A setting that was left out mustn't get ahead of the knot that has its determinant.
    it.settings = Collection(it.settings).settings()
    move.apply(edit it.settings, setting => setting)
  })
}

pub action take_down(knot: Knot) {
  overlap if running

  position = remove(knot.setting) else return
  if await toasts.show_with_button("Took down knot {knot.determinant.with_commas()}.", "Undo") {
    put_back([knot], position)
  }
}

// Returns where the setting was, or none if it had gone already.
fn remove(setting: Setting) -> Size? {
  @saved.change(it => {
    it.settings = Collection(it.settings).settings()
    position = it.settings.find(setting)
    it.settings.retain(other => other != setting)
    position
  })
}

pub action clear() {
  overlap if running

  knots = Collection(@saved.change(it => replace(edit it.settings, []))).knots
  if knots.is_empty() { return }
  if await toasts.show_with_button("Took down {knots.size.with_noun("knot", "knots")}.", "Undo") {
    put_back(knots, 0)
  }
}

// Undoing never pushes out a knot that has been hung since.
fn put_back(knots: [Knot], position: Size) {
  var restored = 0
  for knot in knots {
    if hang(knot, position: position + restored) is none { restored += 1 }
  }

  if restored < knots.size {
    lost = (knots.size - restored).with_noun("knot", "knots")
    toasts.show(
      "{lost} couldn't go back, since the card is full or has the same determinant.",
      kind: :warning,
    )
  }
}
