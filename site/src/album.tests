import ./samples {
  near_miss, other_65, setting_of, square_knot, starting_65, stevedore, three_twist, tied,
}

test "saved settings are judged afresh, and of two for one place the first stays" {
  touching = setting_of((2, 4, 5), (1, 2, 3))
  expect Album([three_twist(), touching, other_65(), starting_65(), near_miss()]).settings()
    == [three_twist(), other_65()]
}

test "a knot that isn't clear doesn't keep a later one out of its place" {
  clear = setting_of((5, 6, 7), (3, 18, 96))
  expect tied(clear).determinant == tied(near_miss()).determinant
  expect Album([near_miss(), clear]).settings() == [clear]
}

test "a knot is held only with its very setting, and missing only if its determinant is" {
  album = Album([stevedore()])
  expect album.standing(tied(stevedore())) == :held
  expect album.standing(tied(three_twist())) == :missing

  // The square knot has the stevedore's determinant, and is known to be another knot.
  expect album.standing(tied(square_knot())) == :undecided
}

type Step = fill(u8) | replace(u8) | hang(u8, u8) | reopen

// Three pairs share a determinant, and one of those six isn't clear. The last has no place.
fn pool() -> List<Knot> {
  [
    starting_65(),
    other_65(),
    stevedore(),
    square_knot(),
    near_miss(),
    setting_of((5, 6, 7), (3, 18, 96)),
    setting_of((7, 8, 9), (0, 4, 98)),
  ].map(tied)
}

// A clear knot fills its determinant's place, if that's empty. This does it on a plain list.
fn model_fill(edit model: List<Knot>, candidate: Knot) -> Bool {
  fills =
    candidate.pass.millimeters >= 20 and model.all(it => it.determinant != candidate.determinant)
  if fills { model.push(candidate) }
  fills
}

test "after any steps, the album holds what a plain list does" (steps: List<Step>) {
  knots = pool()
  var album = Album([]), model = List<Knot>()
  for step in steps {
    match step {
      :fill(pick) => {
        chosen = knots[Int(pick) % knots.size]
        expect album.fill(chosen) == model_fill(edit model, chosen)
      }
      :replace(pick) => {
        chosen = knots[Int(pick) % knots.size]
        var displaced: Knot? = none
        if not model_fill(edit model, chosen) and chosen.pass.millimeters >= 20 {
          for edit it in model {
            if it.determinant == chosen.determinant and it != chosen {
              displaced = copy it
              it = chosen
            }
          }
        }

        expect album.replace(chosen) == displaced
      }
      :hang(first, second) => {
        card = [first, second].map(pick => knots[Int(pick) % knots.size])
        album = album.with_knots(card)
        for it in card { _ = model_fill(edit model, it) }
      }
      :reopen => album = Album(album.settings())
    }

    expect album.knots.values() == model
  }
}
