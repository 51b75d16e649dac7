// What Undo does to the card.
import ./collection { Collection, capacity }
import ./knot { Knot }

// The card just before some knots were taken down, and just after.
pub data TakeDown { before: Collection, after: Collection }

// The knots that were taken down, in their old order.
pub fn TakeDown.knots(self) -> List<Knot> {
  claim identical(result, @before.knots.filter(it => not @after.has(it)))

  @before.knots.filter(it => not @after.has(it))
}

spec fn TakeDown.has_determinant_of(self, other: Knot) -> Bool {
  any it in @knots() { it.determinant == other.determinant }
}

// The card as Undo leaves it. A later knot is one that wasn't there just before the take-down.
pub fn TakeDown.undone(self, now: Collection) -> Collection {
  // Every knot that was taken down comes back, with its own setting.
  claim every it in @knots() { result.has(it) }

  // Only later knots give way, and only to a returning knot's determinant or for want of room.
  claim every it in now.knots {
    if not result.has(it) {
      not @before.has(it) and (@has_determinant_of(it) or result.knots.size == 15)
    }
  }

  // No other knot appears.
  claim every it in result.knots { now.has(it) or (@before.has(it) and not @after.has(it)) }

  claim never panics

  var card = now, position = @before.knots.find_where(it => not @after.has(it)) else return now
  for knot in @knots() {
    if card.refusal(knot) is none {
      card.insert(position, knot)
      position += 1
    }
  }

  card
}
