// Hanging knots on the card, and taking them down with Undo.
import extra/sortable
import widgets/toasts
import ./belongings
import ./collection { Collection, Refusal }
import ./knot { Knot }
import ./undo { TakeDown }
import ./waves { Setting }

// Returns why the card refused the knot, or none if it was hung.
pub fn hang(knot: Knot) -> ignorable Refusal? {
  refusal = belongings.change_card(card => card.add(knot))
  if refusal is none { belongings.save_hung_knots_in_album() }
  refusal
}

pub fn reorder(move: sortable.Move<Setting>) {
  belongings.change_card(card => {
    var settings = card.settings()
    move.apply(edit settings, setting => setting)
    card = Collection(settings)
  })
}

pub action take_down(knot: Knot) {
  overlap if running

  taken = replace_card(card => card.filter(it => it.setting != knot.setting))
  await offer_undo(taken, "Took down knot {knot.determinant.with_commas()}.")
}

pub action swap_in(knot: Knot) {
  overlap if running

  taken = replace_card(card => card.swapped(knot))
  await offer_undo(taken, "Took down knot {knot.determinant.with_commas()}.")
}

pub action clear() {
  overlap if running

  taken = replace_card(_ => Collection([]))
  await offer_undo(taken, "Took down {count_of(taken)}.")
}

// Nothing is offered if no knot went, as when another tab got there first.
fn offer_undo(take_down: TakeDown, message: Str) {
  if take_down.knots().is_empty() or not await toasts.show_with_button(message, "Undo") { return }
  gave_way = replace_card(card => take_down.undone(card))
  await offer_undo(gave_way, "Took down {count_of(gave_way)} to make room.")
}

fn count_of(taken: TakeDown) -> Text { taken.knots().size.with_noun("knot", "knots") }

// Every take-down, Swap and Undo saves another card in place of the newest. Returns what that took
// down.
fn replace_card(next: pure fn(Collection) -> Collection) -> TakeDown {
  // A knot has to be in the saved album before it leaves the card.
  belongings.save_hung_knots_in_album()
  taken = belongings.change_card(card => {
    before = copy card
    card = next(before)
    TakeDown { before, after: card }
  })

  // Swap and Undo also hang knots, and the saved album may have lost those, as by being cleared.
  belongings.save_hung_knots_in_album()
  taken
}
