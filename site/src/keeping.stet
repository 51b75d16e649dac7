// The state of the collection, which is kept in the browser.
import storage
import extra/sortable
import widgets/toasts
import ./collection { Collection, Refusal }
import ./filling
import ./knot { Knot }
import ./saved { Saved, read }
import ./saving
import ./undo { TakeDown }
import ./waves { Setting }

live saved = storage.slot("knots", Saved {}, from_text: read)

// A card that another tab has saved since a refusal wins over this tab's unsaved one.
live current = saving.newer(:knots, read) else @saved.value

// This lags behind if the tab has missed another's save. So each edit, and what it keeps for Undo,
// goes by the newest settings, which `change` hands it.
pub live kept = Collection(@current.settings)

// What to say of saved knots that couldn't be read. Any edit saves a new `Saved`, which ends it.
pub live notice: Text? = match @current.unreadable {
  0 if @saved.is_unreadable => "Your saved knots couldn't be read."
  0 => none
  count => "{count.with_noun("saved knot", "saved knots")} couldn't be read."
}

// Brings `kept` up to date, without saving anything.
pub fn catch_up() {
  @saved.read_again()
  saving.catch_up()
}

pub fn retry() {
  if not @saved.has_failed { return }
  catch_up()
  save(Saved { settings: @kept.settings() })
}

// The slot's own `change` would go on failing once another tab had saved after a refusal.
fn change<R: Owned>(make_change: pure fn(edit Saved) -> R) -> R {
  catch_up()
  var card = copy @current
  answer = make_change(edit card)
  save(card)
  saving.retry()
  answer
}

fn save(card: Saved) {
  @saved.set(card)
  saving.note(:knots, @saved.has_failed)
}

// Returns why the collection refused the knot, or none if it was hung.
pub fn hang(knot: Knot) -> ignorable Refusal? {
  refusal = change(it => {
    var newest = Collection(it.settings)
    answer = newest.add(knot)
    it = Saved { settings: newest.settings() }
    answer
  })

  if refusal is none { filling.take_in_card() }
  refusal
}

pub fn reorder(move: sortable.Move<Setting>) {
  change(it => {
    // A setting that was left out mustn't get ahead of the knot that has its determinant.
    it = Saved { settings: Collection(it.settings).settings() }
    move.apply(edit it.settings, setting => setting)
  })
}

pub action take_down(knot: Knot) {
  overlap if running

  taken = swap_card(card => card.filter(it => it.setting != knot.setting))
  await offer_undo(taken, "Took down knot {knot.determinant.with_commas()}.")
}

pub action swap_in(knot: Knot) {
  overlap if running

  taken = swap_card(card => card.swapped(knot))
  await offer_undo(taken, "Took down knot {knot.determinant.with_commas()}.")
}

pub action clear() {
  overlap if running

  taken = swap_card(_ => Collection([]))
  await offer_undo(taken, "Took down {count_of(taken)}.")
}

// Nothing is offered if no knot went, as when another tab got there first.
fn offer_undo(take_down: TakeDown, message: Str) {
  if take_down.knots().is_empty() or not await toasts.show_with_button(message, "Undo") { return }
  gave_way = swap_card(card => take_down.undone(card))
  await offer_undo(gave_way, "Took down {count_of(gave_way)} to make room.")
}

fn count_of(taken: TakeDown) -> Text { taken.knots().size.with_noun("knot", "knots") }

// Saves another card in place of the newest, and returns what that took down.
fn swap_card(next: pure fn(Collection) -> Collection) -> TakeDown {
  // A knot has to be in the saved album before it leaves the card.
  filling.take_in_card()
  taken = change(it => {
    before = Collection(it.settings)
    after = next(before)
    it = Saved { settings: after.settings() }
    TakeDown { before, after }
  })

  filling.take_in_card()
  taken
}
