// A card as a short piece of text, for a link. It has the settings and never the determinants, so
// whoever opens it works those out again.
import codec
import json { Json }
import ./collection
import ./design { Design }
import ./waves { Frequency, Phase, Setting, Wave }

pub data Sent { settings: List<Setting>, design: Design }

// A setting is written as its six numbers, which keeps a full card's link to some 700 characters.
data Wire { knots: List<(Frequency, Phase, Frequency, Phase, Frequency, Phase)>, design: Design }
Wire is Json

pub fn write(card: Sent) -> Text {
  knots = card.settings.map(
    it => (
      it.width.frequency,
      it.width.phase,
      it.height.frequency,
      it.height.phase,
      it.depth.frequency,
      it.depth.phase,
    )
  )
  codec.base64_url(json.encode(Wire { knots, design: card.design }))
}

// Returns none for text that has been cut short, or isn't a card.
pub fn parse(text: Str) -> Sent? {
  claim if result is some(card) { card.settings.size <= 15 }

  wire =
    try json.try_decode<Wire>(try (try codec.from_base64_exact(text, codec.base64_url_safe)).utf8())

  // Each setting takes a moment to check, so a made-up link mustn't have thousands.
  if wire.knots.size > collection.capacity { return none }
  settings = wire.knots.map(it => Setting {
    width: Wave { frequency: it.0, phase: it.1 },
    height: Wave { frequency: it.2, phase: it.3 },
    depth: Wave { frequency: it.4, phase: it.5 },
  })

  Sent { settings, design: wire.design }
}

pub proof fn reads_back(card: Sent) {
  require card.settings.size <= 15
  claim parse(write(card)) == card
}
