// The knots on the card.
import ./knot { Knot }
import ./waves { Setting }

// This many make a tree of five rows.
pub const capacity = 15

pub type Collection { pub readonly knots: List<Knot> = [] }
  claim @knots.size <= capacity
  // No string in it nearly touches itself.
  claim every it in @knots { it.pass.millimeters >= 20 }
  // Every two are provably different.
  claim every later in 0..@knots.size {
    every earlier in 0..later { @knots[earlier].determinant != @knots[later].determinant }
  }

pub type Refusal = nearly_touches | determinant_taken | full

// Ties each knot afresh, and leaves out any that may not be added. Only settings are ever saved or
// shared, so a determinant never has to be taken on trust.
pub fn Collection.new(settings: [Setting]) -> Collection {
  claim every it in result.knots { settings.has(it.setting) }

  var collection = Collection {}
  for setting in settings {
    if collection.is_full() { break }
    if knot.tie(setting) is some(tied) { _ = collection.add(tied) }
  }

  collection
}

pub fn Collection.settings(self) -> List<Setting> { @knots.map(it => it.setting) }

pub fn Collection.is_full(self) -> Bool { @knots.size == capacity }

// Why a knot can't be added, or none if it can.
pub fn Collection.refusal(self, candidate: Knot) -> Refusal? {
  if candidate.nearly_touches() { return :nearly_touches }
  if @knots.any(it => knot.compare(it, candidate) is :undecided(_)) { return :determinant_taken }
  if @is_full() { return :full }
  none
}

pub fn Collection.add(edit self, candidate: Knot) -> Refusal? {
  spec is_new = every it in old @knots { it.determinant != candidate.determinant }
  claim (result is none)
    == (is_new and candidate.pass.millimeters >= 20 and old @knots.size < capacity)
  claim if result is none {
    identical(@knots, old @knots + [candidate])
  } else {
    identical(self, old self)
  }

  refusal = @refusal(candidate)
  if refusal is none { @knots.push(candidate) }
  refusal
}
