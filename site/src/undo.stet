// What Undo does to the card.
import ./collection { Collection, capacity }
import ./knot { Knot }

// The card just before some knots were taken down, and just after.
pub data TakeDown { before: Collection, after: Collection }

// The knots that were taken down, in their old order.
pub fn TakeDown.knots(self) -> List<Knot> {
  claim identical(result, @before.knots.filter(it => not @after.has(it)))

  @before.knots.filter(it => not @after.has(it))
}

spec fn TakeDown.has_determinant_of(self, other: Knot) -> Bool {
  any it in @knots() { it.determinant == other.determinant }
}

// The card as Undo leaves it. A later knot is one that wasn't there just before the take-down.
pub fn TakeDown.undone(self, now: Collection) -> Collection {
  // Every knot that was taken down comes back, with its own setting.
  claim every it in @knots() { result.has(it) }

  // Only later knots give way, and only to a returning knot's determinant or for want of room.
  claim every it in now.knots {
    if not result.has(it) {
      not @before.has(it) and (@has_determinant_of(it) or result.knots.size == 15)
    }
  }

  // No other knot appears.
  claim every it in result.knots { now.has(it) or (@before.has(it) and not @after.has(it)) }

  claim never panics

  staying = @make_room(now)

  // This keeps the search for the third claim's proof short.
  prove every it in staying.knots { now.has(it) }
  @put_back(staying)
}

// The knots that stay. One that's returning and has been hung again is left out, so that it moves.
fn TakeDown.make_room(self, now: Collection) -> Collection {
  returning = @knots()
  var card = now.filter(it => returning.all(back => back.determinant != it.determinant))
  while card.knots.size + returning.size > capacity {
    invariant every it in now.knots {
      card.has(it)
        or @has_determinant_of(it)
        or (not @before.has(it) and card.knots.size + returning.size >= capacity)
    }

    proof fitted_before(self, card)
    last = card.knots.find_last_where(it => not @before.has(it)) else panic("no knot is later")
    card.remove(last)
  }

  card
}

fn TakeDown.put_back(self, staying: Collection) -> Collection {
  proved require staying.knots.size + @knots().size <= capacity
  proved require every it in staying.knots { not @has_determinant_of(it) }
  claim result.knots.size == staying.knots.size + @knots().size
  claim every it in staying.knots { result.has(it) }
  claim every it in @knots() { result.has(it) }
  claim every it in result.knots { staying.has(it) or (@before.has(it) and not @after.has(it)) }
  claim never panics

  var card = staying
  for position, knot in @before.knots {
    invariant card.knots.size == staying.knots.size + @count_ahead_of(position)
    invariant every it in @before.knots[..position] { @after.has(it) or card.has(it) }
    invariant every it in card.knots {
      staying.has(it) or any back in @before.knots[..position] {
        not @after.has(back) and back.setting == it.setting
      }
    }

    if not @after.has(knot) {
      prove @count_ahead_of(position) < @knots().size
      prove every it in card.knots { it.determinant != knot.determinant }
      card.insert(position, knot)
    }
  }

  card
}

// How many of the knots that were taken down were ahead of this position.
spec fn TakeDown.count_ahead_of(self, position: Int) -> Int {
  @before.knots[..position].filter(it => not @after.has(it)).size
}

// The returning knots were once on one card with all that aren't later, so those never lack room.
proof fn fitted_before(taken: TakeDown, card: Collection) {
  require every it in card.knots { not taken.has_determinant_of(it) }
  claim card.knots.size + taken.knots().size <= capacity
    or any it in card.knots { not taken.before.has(it) }

  if every it in card.knots { taken.before.has(it) } {
    both = card.knots + taken.knots()
    pigeonhole(both, it => it.determinant, taken.before.knots.map(it => it.determinant))
  }
}
