// What the page can say of a knot, and of two knots together.
import ./clearance
import ./crossings
import ./diagram
import ./waves { Setting }

// With a smaller gap than this, in millimeters, the string nearly touches itself. Claims write the
// number itself, for the reason that's given at `collection.capacity`.
pub const least_gap = 20

// A string that doesn't touch itself. Its figures always belong to its setting.
pub type Knot {
  pub readonly setting: Setting,
  pub readonly determinant: Int,
  pub readonly pass: clearance.Pass,
}
  // Its determinant comes from a list that has each of its crossings, just once.
  claim crossings.find(@setting) is some(found)
    and crossings.is_whole(@setting, found)
    and @determinant == diagram.determinant(found)
  claim @pass.millimeters == clearance.closest_pass(@setting).millimeters

// The knot that a setting ties, or none if its string touches itself.
pub fn tie(setting: Setting) -> Knot? {
  claim (result is none) == (setting.touch() is not none)
  claim if result is some(knot) { knot.setting == setting }

  found = try crossings.find(setting)
  Knot { setting, determinant: diagram.determinant(found), pass: clearance.closest_pass(setting) }
}

pub fn Knot.nearly_touches(self) -> Bool { @pass.millimeters < least_gap }

// There's no case for "the same", since a determinant can never show that.
pub type Verdict = different(from: Int, to: Int) | undecided(determinant: Int)

pub fn compare(first: Knot, second: Knot) -> Verdict {
  claim match result {
    :different(from, to) => from == first.determinant and to == second.determinant and from != to
    :undecided(shared) => shared == first.determinant and shared == second.determinant
  }

  if first.determinant == second.determinant {
    :undecided(first.determinant)
  } else {
    :different(first.determinant, second.determinant)
  }
}
