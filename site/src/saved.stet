// The knots as the browser saves them.
import json { Json, RawJson }
import ./waves { Setting }

// `unreadable` counts the entries that were left off as the text was read.
pub data Saved { settings: List<Setting> = [], unreadable: Int = 0 }
pub Saved is Json { skip unreadable }

// The same text, with each entry left unread.
data Entries { settings: List<RawJson> }
Entries is Json

// Returns none if the text isn't a list of settings at all.
pub fn read(text: Str) -> Saved? {
  entries = (try json.try_decode<Entries>(text)).settings

  // Stet compares a type with its copy in saved/ only while the program reads it whole.
  json.try_decode<Saved>(text) else salvage(entries)
}

fn salvage(entries: [RawJson]) -> Saved {
  // Whatever the other entries hold, a setting that can be read is kept. The rest are counted.
  claim every entry in entries {
    if json.try_decode<Setting>(entry.text()) is some(setting) { result.settings.has(setting) }
  }

  claim result.unreadable == entries.count(entry => json.try_decode<Setting>(entry.text()) is none)

  settings = entries.filter_map(entry => json.try_decode<Setting>(entry.text()))
  Saved { settings, unreadable: entries.size - settings.size }
}

// What the page says of a list that it couldn't read, in whole or in part.
pub fn Saved.notice(self, is_unreadable: Bool, list_name: Str, entry_name: Str) -> Text? {
  match @unreadable {
    0 if is_unreadable => "Your {list_name} couldn't be read."
    0 => none
    count => "{count.with_noun(entry_name, "{entry_name}s")} couldn't be read."
  }
}
