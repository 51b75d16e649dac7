import ./samples { other_65, rarest, square_knot, starting_65, stevedore, three_twist, tied }
import ./waves { Setting }

// README.md's rule for Undo, on plain lists. Returns the card, and the knots that gave way.
fn model(before: [Knot], named: [Knot], now: [Knot]) -> (List<Knot>, List<Knot>) {
  later = now.filter(it => not before.has(it))
  var gone = later.filter(it => named.any(back => back.determinant == it.determinant))
  missing = named.count(it => not now.has(it))
  for it in later.reversed() {
    if now.size - gone.size + missing > 15 and not gone.has(it) { gone.push(it) }
  }

  var card = now.filter(it => not gone.has(it) and not named.has(it))
  for position, it in before {
    if not named.has(it) { continue }
    if position < card.size { card.insert(position, it) } else { card.push(it) }
  }

  (card, now.filter(it => gone.has(it)))
}

fn settings_of(knots: [Knot]) -> List<Setting> { knots.map(it => it.setting) }

type Step = hang(u8) | fill(u8) | drag(from: u8, to: u8) | take_down(u8) | clear | undo(u8)

// There are more knots than a card holds, and two pairs of them share a determinant.
fn pool() -> List<Knot> {
  ([starting_65(), other_65(), stevedore(), square_knot(), three_twist()] + rarest()).map(tied)
}

test "after any steps, each Undo on offer does what a plain model does" (steps: List<Step>) {
  knots = pool()
  var card = Collection([]), offers = List<TakeDown>()
  for step in steps {
    before = copy card
    match step {
      :hang(pick) => _ = card.add(knots[Int(pick) % knots.size])
      :fill(first) => for i in 0..knots.size { _ = card.add(knots[(Int(first) + i) % knots.size]) }
      :drag(from, to) => if card.knots.get(Int(from) % capacity) is some(moved) {
        card = card.filter(it => it != moved)
        card.insert(Int(to) % capacity, moved)
      }
      :take_down(pick) => if card.knots.get(Int(pick) % capacity) is some(gone) {
        card = card.filter(it => it != gone)
      }
      :clear => card = Collection([])
      :undo(pick) => if not offers.is_empty() {
        card = offers.remove(Int(pick) % offers.size).undone(card)
      }
    }

    latest = TakeDown { before, after: card }
    if not latest.knots().is_empty() { offers.push(latest) }
    for offer in offers {
      (expected, gave_way) = model(offer.before.knots, offer.knots(), card.knots)
      undo = TakeDown { before: card, after: offer.undone(card) }
      expect undo.after.settings() == settings_of(expected)
      expect settings_of(undo.knots()) == settings_of(gave_way)
    }
  }
}
