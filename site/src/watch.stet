// Follows the dials, and notices when the knot has changed.
import ./knot { Knot, Verdict }
import ./waves { Setting }

pub type Watch {
  pub readonly setting: Setting,
  // The latest setting that was a knot. While the string touches itself, this is the one before.
  pub readonly latest: Knot,
  // How that knot compares with the one that it replaced. It's none until a dial has moved.
  pub readonly verdict: Verdict? = none,
  // Whether the latest gesture has changed the determinant.
  pub readonly has_fresh_news: Bool = false,
}
  claim @setting.touch() is not none or @latest.setting == @setting
  // A change is never announced between equal determinants.
  claim if @verdict is some(:different(from, to)) { from != to and to == @latest.determinant }
  claim if @verdict is some(:undecided(shared)) { shared == @latest.determinant }
  claim if @has_fresh_news { @verdict is some(:different(_, _)) }

pub fn Watch.new(first: Knot) -> Watch {
  claim result.setting == first.setting and result.verdict is none

  Watch { setting: first.setting, latest: first }
}

// The knot that's on the dials, or none if the string touches itself.
pub fn Watch.knot(self) -> Knot? {
  claim (result is none) == (@setting.touch() is not none)
  claim if result is some(shown) { shown.setting == @setting }

  if @setting.touch() is none { @latest } else { none }
}

// News of a change lasts to the end of the gesture that made it, or the next degree of a drag would
// wipe it before it could be read. Each gesture has to begin with a call, even if nothing moves
// yet.
pub fn Watch.move_to(edit self, setting: Setting, is_same_gesture: Bool = false) {
  spec before = old @latest.determinant
  claim @setting == setting

  // Every change of determinant is announced, and no other move is announced as one.
  claim if @latest.determinant != before {
    @verdict == some(:different(before, @latest.determinant))
  }

  claim if @latest.determinant == before {
    @verdict == old @verdict or @verdict == some(:undecided(before))
  }

  // News is fresh just from the move that makes it until another gesture begins.
  claim @has_fresh_news
    == (@latest.determinant != before or (is_same_gesture and old @has_fresh_news))

  // Old news never outlasts its gesture, to be read as a change between equal determinants.
  spec is_another_knot = setting != old @setting and setting.touch() is none
  claim if is_another_knot and @latest.determinant == before {
    @verdict == if @has_fresh_news { old @verdict } else { some(:undecided(before)) }
  }

  // A touch is no knot, so the next knot is compared with the one before it.
  claim if not is_another_knot { identical(@latest, old @latest) and @verdict == old @verdict }

  if not is_same_gesture { @has_fresh_news = false }
  if setting == @setting { return }
  @setting = setting
  next = knot.tie(setting) else return
  verdict = knot.compare(@latest, next)
  is_change = verdict is :different(_, _)
  if is_change or not @has_fresh_news { @verdict = verdict }
  if is_change { @has_fresh_news = true }
  @latest = next
}
