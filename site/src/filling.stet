// Keeping knots in the album.
import widgets/toasts
import ./belongings
import ./knot { Knot }
import ./places

pub live progress = "{belongings.album.knots.size} of {places.all.size}"

// Returns whether the knot filled an empty place.
pub fn keep(knot: Knot) -> Bool { belongings.change_album(album => album.fill(knot)) }

// Keeps the knots of a friend's card whose places are empty, and says how many that was.
pub fn keep_new(knots: [Knot]) {
  // It saves nothing but the album, so it never changes the card.
  claim never uses Storage.set except [belongings.fill_album_alone]

  // If the browser refused the save, the page says that instead.
  added = belongings.fill_album_alone(knots) else return
  toasts.show("Added {added.with_noun("knot", "knots")} to your album.")
}

pub action keep_instead(knot: Knot) {
  overlap if running

  displaced = put_in_place(knot) else return
  message = "Replaced the album's {knot.determinant.with_commas()}."
  if await toasts.show_with_button(message, "Undo") { _ = put_in_place(displaced) }
}

// Returns the knot that it displaced, which is none if another tab had kept this very one.
fn put_in_place(knot: Knot) -> Knot? { belongings.change_album(album => album.replace(knot)) }
