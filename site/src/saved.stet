// The knots as the browser keeps them.
import json { Json }
import ./waves { Setting }

// `unreadable` counts the entries that were left off as the text was read.
pub data Saved { settings: List<Setting> = [], unreadable: Int = 0 }
pub Saved is Json { skip unreadable }

// Returns none if the text isn't a list of settings at all.
pub fn read(text: Str) -> Saved? { json.try_decode<Saved>(text) }
