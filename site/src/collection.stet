// The knots on the card.
import ./knot { Knot }
import ./waves { Setting }

// This many make a tree of five rows.
//
// A claim that states a rule writes 15 for this, and 20 for `knot.least_gap`, on purpose. A slip in
// either constant then fails a proof, and can't change the rule along with the code.
pub const capacity = 15

pub type Collection { pub readonly knots: List<Knot> = [] }
  claim @knots.size <= 15
  // No string in it nearly touches itself.
  claim every it in @knots { it.pass.millimeters >= 20 }
  // Every two are provably different.
  claim every later in 0..@knots.size {
    every earlier in 0..later { @knots[earlier].determinant != @knots[later].determinant }
  }

pub type Refusal = nearly_touches | determinant_taken | full

// Ties each knot afresh, and leaves out any that may not be added. Only settings are ever saved or
// shared, so a determinant never has to be taken on trust.
pub fn Collection.new(settings: [Setting]) -> Collection {
  // Every knot is from these settings, and a clear one is left out only if its determinant is there
  // already, or there's no room.
  claim identical(result.knots, admitted(settings))

  // A collection that was saved or sent as its settings comes back whole, and in the same order.
  claim every sent: Collection {
    if are_settings_of(settings, sent.knots) { are_settings_of(settings, result.knots) }
  }

  var collection = Collection {}
  for at, setting in settings {
    invariant identical(collection.knots, admitted(settings[..at]))
    invariant every sent: Collection {
      if are_settings_of(settings, sent.knots) { are_settings_of(settings[..at], collection.knots) }
    }

    if collection.is_full() { break }
    if knot.tie(setting) is some(tied) { _ = collection.add(tied) }
  }

  collection
}

// The knots that get in when these settings come first to last, each behind those before it.
pub spec fn admitted(settings: [Setting]) -> [Knot] {
  last = settings.last() else return []
  earlier = admitted(settings[..settings.size - 1])
  tied = knot.tie(last) else return earlier
  is_new = every it in earlier { it.determinant != tied.determinant }
  if is_new and tied.pass.millimeters >= 20 and earlier.size < 15 {
    earlier + [tied]
  } else {
    earlier
  }
}

pub spec fn are_settings_of(settings: [Setting], knots: [Knot]) -> Bool {
  settings.size == knots.size and every i, it in knots { settings[i] == it.setting }
}

pub fn Collection.settings(self) -> List<Setting> {
  claim are_settings_of(result, @knots)

  @knots.map(it => it.setting)
}

pub fn Collection.is_full(self) -> Bool { @knots.size == capacity }

// Why a knot can't be added, or none if it can.
pub fn Collection.refusal(self, candidate: Knot) -> Refusal? {
  spec is_clear = candidate.pass.millimeters >= 20
  spec is_new = every it in @knots { it.determinant != candidate.determinant }
  claim match result {
    some(:nearly_touches) => not is_clear
    some(:determinant_taken) => is_clear and not is_new
    some(:full) => is_clear and is_new and @knots.size == 15
    none => is_clear and is_new and @knots.size < 15
  }

  if candidate.nearly_touches() { return :nearly_touches }
  if @knots.any(it => knot.compare(it, candidate) is :undecided(_)) { return :determinant_taken }
  if @is_full() { return :full }
  none
}

pub fn Collection.add(edit self, candidate: Knot) -> Refusal? {
  claim result == (old self).refusal(candidate)
  claim if result is none {
    identical(@knots, old @knots + [candidate])
  } else {
    identical(self, old self)
  }

  refusal = @refusal(candidate)
  if refusal is none { @knots.push(candidate) }
  refusal
}

pub fn Collection.has(self, candidate: Knot) -> Bool {
  claim result == any it in @knots { it.setting == candidate.setting }

  @knots.any(it => it.setting == candidate.setting)
}

// The knot goes at the end if the collection is too short for that position.
pub fn Collection.insert(edit self, position: Size, candidate: Knot) {
  require @refusal(candidate) is none

  @knots.insert(min(position, @knots.size), candidate)
}

// The card with this knot in the position of the one that has its determinant. If none has, as when
// another tab has taken that down, the knot is just added.
pub fn Collection.swapped(self, candidate: Knot) -> Collection {
  spec is_clear = candidate.pass.millimeters >= 20
  spec is_new = every it in @knots { it.determinant != candidate.determinant }
  spec is_added = is_clear and is_new and @knots.size < 15
  claim result.knots.size == @knots.size + Int(is_added)
  claim if is_added { result.knots[@knots.size].setting == candidate.setting }
  claim every i, it in @knots {
    gives_way = is_clear and it.determinant == candidate.determinant
    result.knots[i].setting == if gives_way { candidate.setting } else { it.setting }
  }

  var card = self
  if card.add(candidate) is some(:determinant_taken) {
    position = card.knots.find_where(it => it.determinant == candidate.determinant)
      else panic("no knot has the determinant")
    card.knots[position] = candidate
  }

  card
}

pub fn Collection.filter(self, stays: pure fn(Knot) -> Bool) -> Collection {
  Collection { knots: @knots.filter(stays) }
}

pub fn Collection.remove(edit self, position: Size) { _ = @knots.remove(position) }
