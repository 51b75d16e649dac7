// The state of the album, which is kept in the browser.
import storage
import widgets/toasts
import ./album { Album }
import ./keeping
import ./knot { Knot }
import ./places
import ./saved { Saved, read }
import ./saving

live saved = storage.slot("album", Saved {}, from_text: read)
live own = Album(@saved.value.settings)

live stored = if saving.newer(:album, read) is some(it) {
  Album(it.settings).with_unsaved(@own)
} else {
  @own
}

// A card may be older than the album, and opening the page saves nothing. So the card's knots are
// laid over what's stored, until the next save takes them in.
pub live filled = @stored.with_knots(keeping.kept.knots)

pub live progress = "{@filled.knots.size} of {places.all.size}"

// What to say of saved knots that couldn't be read. Any save makes a new `Saved`, which ends it.
pub live notice: Text? = match @saved.value.unreadable {
  0 if @saved.is_unreadable => "Your album couldn't be read."
  0 => none
  count => "{count.with_noun("album knot", "album knots")} couldn't be read."
}

// Saves any knots that are in the album only because they're on the card.
pub fn take_in_card() {
  album = newest()
  if album.knots.size > @stored.knots.size or @saved.has_failed { save(album) }
}

pub fn retry() {
  if @saved.has_failed { save(newest()) }
}

// Returns whether the knot filled an empty place.
pub fn keep(knot: Knot) -> Bool {
  var album = newest()
  is_new = album.fill(knot)
  if is_new { save(album) }
  saving.retry()
  is_new
}

// Fills whichever of these knots' places are empty, and says how many that was.
pub fn keep_new(knots: [Knot]) {
  // It saves nothing but the album, so it never changes the card.
  claim never uses Storage.set except [save]

  before = newest()
  after = before.with_knots(knots)
  added = after.knots.size - before.knots.size
  if added > 0 or @saved.has_failed { save(after) }

  // If the browser refused the save, the page says that instead.
  if @saved.has_failed { return }
  toasts.show("Added {added.with_noun("knot", "knots")} to your album.")
}

pub action keep_instead(knot: Knot) {
  overlap if running

  displaced = put_in_place(knot) else return
  message = "Replaced the album's {knot.determinant.with_commas()}."
  if await toasts.show_with_button(message, "Undo") { _ = put_in_place(displaced) }
}

// Returns the knot that it displaced, which is none if another tab had kept this very one.
fn put_in_place(knot: Knot) -> Knot? {
  var album = newest()
  displaced = album.replace(knot)
  if album != @filled { save(album) }
  saving.retry()
  displaced
}

// The tab may have missed another's save, of the album or of the card.
fn newest() -> Album {
  keeping.catch_up()
  @saved.read_again()
  saving.catch_up()
  @filled
}

fn save(album: Album) {
  @saved.set(Saved { settings: album.settings() })
  saving.note(:album, @saved.has_failed)
}
