// The choices that make a card, apart from its knots.
import json { Json }

pub const longest_line = 40

pub type Line = Text where it.char_count() <= longest_line

pub table Arrangement | label: Str {
  tree                | "Tree"
  wreath              | "Wreath"
  garland             | "Garland"
}

pub Arrangement is Json

pub table Paper | label: Str | color: Int {
  midnight      | "Midnight" | 0x101f45
  pine          | "Pine"     | 0x0a2b25
  berry         | "Berry"    | 0x450f22
}

pub Paper is Json

pub table Bulbs | label: Str {
  festive       | "Festive"
  candle        | "Candle"
  frost         | "Frost"
}

pub Bulbs is Json

pub data Design {
  greeting: Line = "Happy Holidays",
  signature: Line = "",
  arrangement: Arrangement = :tree,
  paper: Paper = :midnight,
  bulbs: Bulbs = :festive,
}

pub Design is Json
