// The state of the card's words and style, which are kept in the browser.
import json
import storage
import ./design { Design }
import ./saving

live saved = storage.slot("design", Design {})

pub live chosen = saving.newer(:design, text => json.try_decode<Design>(text)) else @saved.value

// Edits the newest design, even if the tab has missed another's save.
pub fn change(make_change: pure fn(edit Design)) {
  var design = newest()
  make_change(edit design)
  save(design)
  saving.retry()
}

pub fn retry() {
  if @saved.has_failed { save(newest()) }
}

fn newest() -> Design {
  @saved.read_again()
  saving.catch_up()
  @chosen
}

fn save(design: Design) {
  @saved.set(design)
  saving.note(:design, @saved.has_failed)
}
