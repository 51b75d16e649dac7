// The knots in the album.
import ./collection { Collection }
import ./knot { Knot }
import ./places
import ./waves { Setting }

// The knots are listed by their places' determinants.
pub type Album { pub readonly knots: Map<Int, Knot> = Map() }
  // A filled place holds a clear knot with exactly that determinant.
  claim every place, it in @knots {
    it.determinant == place and it.pass.millimeters >= 20 and places.has(place)
  }
  // Nothing empties a place, and only `replace` changes a filled one.
  claim every method {
    every place, _ in old @knots { @knots.has(place) }
  }
  claim every method except [replace] { keeps(old self, self) }

pub spec fn keeps(before: Album, after: Album) -> Bool {
  every place, it in before.knots { after.holds(place, it.setting) }
}

pub spec fn Album.holds(self, place: Int, setting: Setting) -> Bool {
  @knots.get(place) is some(it) and it.setting == setting
}

// Ties each knot afresh, so that a saved determinant or gap never has to be taken on trust.
pub fn Album.new(settings: [Setting]) -> Album {
  claim every _, it in result.knots { settings.has(it.setting) }
  claim result.has_first_of(settings)

  // An album that was saved as its settings comes back with every place as it was.
  claim every kept: Album {
    if kept.is_listed_by(settings) { keeps(kept, result) and keeps(result, kept) }
  }

  var album = Album {}
  for at, setting in settings {
    invariant every _, it in album.knots { settings[..at].has(it.setting) }
    invariant album.has_first_of(settings[..at])

    if knot.tie(setting) is some(tied) { _ = album.fill(tied) }
  }

  // No place has gained a knot that wasn't saved, and none has been left empty.
  prove every kept: Album {
    if kept.is_listed_by(settings) { keeps(album, kept) }
  }

  prove every kept: Album {
    if kept.is_listed_by(settings) {
      every place, _ in kept.knots { album.knots.has(place) }
    }
  }

  album
}

// Each clear knot among these settings has its place filled, by itself or by an earlier one.
pub spec fn Album.has_first_of(self, settings: [Setting]) -> Bool {
  every i, setting in settings {
    every it: Knot {
      if it.setting == setting and belongs(it) {
        @knots.get(it.determinant) is some(held) and any j in 0..=i { settings[j] == held.setting }
      }
    }
  }
}

// These are the album's settings, in any order.
pub spec fn Album.is_listed_by(self, settings: [Setting]) -> Bool {
  (every _, it in @knots { settings.has(it.setting) }) and every setting in settings {
    any _, it in @knots { it.setting == setting }
  }
}

pub fn Album.settings(self) -> List<Setting> {
  claim @is_listed_by(result)

  @knots.values().map(it => it.setting)
}

pub fn Album.is_complete(self) -> Bool { places.all.all(it => @knots.has(it.determinant)) }

// Every clear knot has a place. That's only tested, so it's checked here too.
pub fn belongs(candidate: Knot) -> Bool {
  claim result == (candidate.pass.millimeters >= 20 and places.has(candidate.determinant))

  not candidate.nearly_touches() and places.has(candidate.determinant)
}

// Returns whether the knot filled an empty place.
pub fn Album.fill(edit self, candidate: Knot) -> Bool {
  claim result == (belongs(candidate) and not (old @knots).has(candidate.determinant))
  claim if result {
    @holds(candidate.determinant, candidate.setting) and @knots.size == old @knots.size + 1
  } else {
    identical(self, old self)
  }

  if not belongs(candidate) or @knots.has(candidate.determinant) { return false }
  @knots[candidate.determinant] = candidate
  true
}

// The album, with these knots in whichever of their places were empty.
pub fn Album.with_knots(self, knots: [Knot]) -> Album {
  claim keeps(self, result)
  claim every it in knots {
    if belongs(it) { result.knots.has(it.determinant) }
  }

  claim every place, it in result.knots {
    @holds(place, it.setting) or any other in knots { other.setting == it.setting }
  }

  // A card's knots, which all differ, get in just if they were missing, each with its own setting.
  spec all_differ = every later in 0..knots.size {
    every earlier in 0..later { knots[earlier].determinant != knots[later].determinant }
  }

  claim every it in knots {
    if all_differ and @would_gain(it) { result.holds(it.determinant, it.setting) }
  }

  claim if all_differ {
    result.knots.size == @knots.size + knots.count(it => @would_gain(it))
  }

  var album = self
  for at, it in knots {
    invariant keeps(self, album)
    invariant every place, _ in album.knots {
      @knots.has(place) or any i in 0..at { knots[i].determinant == place }
    }

    invariant if all_differ {
      album.knots.size == @knots.size + knots[..at].count(other => @would_gain(other))
    }

    _ = album.fill(it)
  }

  album
}

// The saved album, with the knots of one that couldn't be saved in the places that are still empty.
pub fn Album.with_unsaved(self, unsaved: Album) -> Album {
  claim keeps(self, result)
  claim every place, it in unsaved.knots { @knots.has(place) or result.holds(place, it.setting) }
  claim every place, _ in result.knots { @knots.has(place) or unsaved.knots.has(place) }

  @with_knots(unsaved.knots.values())
}

pub spec fn Album.would_gain(self, candidate: Knot) -> Bool {
  belongs(candidate) and not @knots.has(candidate.determinant)
}

// Puts the knot in its place, whatever is there. Returns the knot that it displaced, if any.
pub fn Album.replace(edit self, candidate: Knot) -> Knot? {
  spec place = candidate.determinant
  claim if belongs(candidate) {
    @holds(place, candidate.setting)
  } else {
    identical(self, old self)
  }

  claim every other, it in old @knots { other == place or @holds(other, it.setting) }
  claim every other, _ in @knots { other == place or (old @knots).has(other) }
  claim match result {
    some(displaced) =>
      (old self).holds(place, displaced.setting) and not @holds(place, displaced.setting)
    none => keeps(old self, self)
  }

  if not belongs(candidate) { return none }
  held = copy @knots.get(candidate.determinant)
  @knots[candidate.determinant] = candidate
  if held?.setting == candidate.setting { none } else { held }
}

// What the album can say of a knot from elsewhere. It's undecided if its place holds another
// setting, since that may or may not tie the same knot.
pub type Standing = held | missing | undecided

pub fn Album.standing(self, candidate: Knot) -> Standing {
  // Equal determinants never count as proof of sameness, and only unequal ones show a difference.
  claim (result == :held) == any _, it in @knots { it.setting == candidate.setting }
  claim (result == :missing) == every _, it in @knots { it.determinant != candidate.determinant }

  there = @knots.get(candidate.determinant) else return :missing
  if there.setting == candidate.setting { :held } else { :undecided }
}

// A missing knot that's kept from a card is then held, also once the album is saved and opened
// again.
pub proof fn kept_knot_is_held(before: Album, card: Collection, position: Size) {
  require position < card.knots.size and before.would_gain(card.knots[position])

  spec kept = card.knots[position]
  claim if before.with_knots(card.knots) returns after {
    after.standing(kept) == :held
      and if Album(after.settings()) returns reopened { reopened.standing(kept) == :held }
  }
}
