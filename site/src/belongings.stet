// Your card, your album and your design, which is the card's words and style. The browser has them
// saved, other tabs may change them, and this tab changes them only through this file.
import json
import storage
import ./album { Album }
import ./collection { Collection }
import ./design { Design }
import ./knot { Knot }
import ./saved { Saved, read }
import ./saving { Part }

live card_slot = storage.slot("knots", Saved {}, from_text: read)
live album_slot = storage.slot("album", Saved {}, from_text: read)
live design_slot = storage.slot("design", Design {})

// What another tab has saved since a refusal wins over this tab's unsaved value. Only the album
// takes some of that along, in the places that are still empty.
live newest_card = saving.newer(:card, read) else @card_slot.value
live newest_design = saving.newer(:design, json.try_decode<Design>) else @design_slot.value

live newest_album = if saving.newer(:album, read) is some(it) {
  Album(it.settings).with_unsaved(@album_in_slot)
} else {
  @album_in_slot
}

live album_in_slot = Album(@album_slot.value.settings)

// These three are what the page shows. They lag behind if the tab has missed another's save, so a
// change goes by the value that it's handed.
pub live card = Collection(@newest_card.settings)
pub live design = @newest_design

// A card may be older than the album, and opening the page saves nothing. So the card's knots are
// laid over the album, until its next save takes them in.
pub live album = @newest_album.with_knots(@card.knots)

// Any save of a list makes a new `Saved`, which ends that list's notice.
pub live card_notice = @newest_card.notice(@card_slot.is_unreadable, "saved knots", "saved knot")
pub live album_notice = @album_slot.value.notice(@album_slot.is_unreadable, "album", "album knot")

pub fn change_card<R: Owned>(make_change: pure fn(edit Collection) -> R) -> R {
  change(:card, () => @card, make_change, save_card)
}

// An album that comes out the same isn't saved, and so keeps its notice.
pub fn change_album<R: Owned>(make_change: pure fn(edit Album) -> R) -> R {
  change(:album, () => @album, make_change, it => if it != @album { save_album(it) })
}

pub fn change_design(make_change: pure fn(edit Design)) {
  change(:design, () => @design, make_change, save_design)
}

// Edits the newest value of one part and saves it. Then it tries again to save all that's refused.
fn change<T: Copy + Owned, R: Owned>(
  part: Part,
  shown: fn() -> T,
  make_change: pure fn(edit T) -> R,
  save: fn(T),
) -> R {
  catch_up(part)
  var value = shown()
  answer = make_change(edit value)
  save(value)
  retry()
  answer
}

fn retry() {
  for part in Part.all {
    if not saving.is_refused(part) { continue }
    catch_up(part)
    match part {
      :album => save_album(@album)
      :card => save_card(@card)
      :design => save_design(@design)
    }
  }
}

// Saves any knots that are in the album only because they're on the card. It's a step of a change
// to the card, which retries the other parts.
pub fn save_hung_knots_in_album() {
  catch_up(:album)
  if @album.knots.size > @newest_album.knots.size or saving.is_refused(:album) {
    save_album(@album)
  }
}

// Fills whichever of these knots' places are empty. Returns how many that was, or none if the
// browser refused the save.
pub fn fill_album_alone(knots: [Knot]) -> Int? {
  // Unlike a `change`, it doesn't retry the card or the design.
  claim never uses Storage.set except [save_album]

  catch_up(:album)
  filled = @album.with_knots(knots)
  added = filled.knots.size - @album.knots.size
  if added > 0 or saving.is_refused(:album) { save_album(filled) }
  if saving.is_refused(:album) { none } else { added }
}

// Reads a part again, in case the tab has missed another's save. The album depends on the card too.
fn catch_up(part: Part) {
  match part {
    :album => {
      @card_slot.read_again()
      @album_slot.read_again()
    }
    :card => @card_slot.read_again()
    :design => @design_slot.read_again()
  }

  saving.look_for_newer()
}

fn save_card(card: Collection) {
  saving.save(:card, @card_slot, Saved { settings: card.settings() })
}

fn save_album(album: Album) {
  saving.save(:album, @album_slot, Saved { settings: album.settings() })
}

fn save_design(design: Design) { saving.save(:design, @design_slot, design) }
