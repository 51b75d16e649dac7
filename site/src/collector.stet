// The controls that fill the collection from random settings.
import icons { Icon }
import ./belongings
import ./collection { capacity }
import ./hanging
import ./hunt { Outcome, Tally }
import ./shelf { Shelf }
import ./waves { Setting }
import ./workshop

// A card usually fills within two hundred tries. The limit makes sure that the search ends.
const most_tries = 2000

var tally: Tally? = none

// Returns none if there's no room. Another tab may have changed the card since this one last heard.
fn try_to_hang(setting: Setting) -> Outcome? {
  // The tally gives only a reason that the judge or the card gave, and what it calls kept was hung.
  claim match result {
    some(:found(_)) => hanging.hang returned none
    some(:too_close) =>
      hunt.judge returned :too_close or hanging.hang returned some(:nearly_touches)
    some(:not_new) => hunt.judge returned :not_new or hanging.hang returned some(:determinant_taken)
    none => hanging.hang returned some(:full)
  }

  outcome = hunt.judge(setting, belongings.card)
  :found(new) = outcome else return outcome
  match hanging.hang(new) {
    none => outcome
    some(:nearly_touches) => :too_close
    some(:determinant_taken) => :not_new
    some(:full) => none
  }
}

action collect() {
  skip if running

  var rng = hunt.fresh_rng(), so_far = Tally {}
  while not belongings.card.is_full() and so_far.tried() < most_tries {
    outcome = try_to_hang(hunt.random_setting(edit rng)) else return
    so_far.count(outcome)
    @tally = so_far

    // The pause after a find lets each knot be seen to arrive.
    await sleep(if outcome is :found(_) { 300ms } else { 10ms })
  }
}

fn clear() {
  collect.stop()
  @tally = none
  hanging.clear()
}

fn surprise() {
  var rng = hunt.fresh_rng()
  if hunt.surprise(edit rng, belongings.card, workshop.watch.latest) is some(new) {
    workshop.set(new.setting)
  }
}

pub view SurpriseButton() {
  <button on.click={surprise()}><Icon name={icons.dices}/>"Surprise me"</button>
}

pub view Collector() {
  <div class="stack">
    <h2>"Your knots " <small>"{belongings.card.knots.size} of {capacity}"</small></h2>
    <div class="row">
      <button
        class="primary"
        disabled={belongings.card.is_full() and not collect.running}
        on.click={if collect.running { collect.stop() } else { collect() }}
      >
        if collect.running {
          <Icon name={icons.square}/>"Stop collecting"
        } else {
          <Icon name={icons.wand_sparkles}/>"Collect from random settings"
        }
      </button>
      <button class="ghost" disabled={belongings.card.knots.is_empty()} on.click={clear()}>
        "Take all down"
      </button>
    </div>
    <p class="hint" id="tally" role="status" aria-busy={collect.running}>
      if @tally is some(counts) {
        {describe(counts)}
      } else {
        "Each number is a determinant. No two are equal, so no two knots can be bent into each other."
      }
    </p>
    <Shelf/>
  </div>
}

fn describe(counts: Tally) -> Text {
  "Tried {counts.tried().with_noun("setting", "settings")}: {counts.found} kept, {counts.too_close} too close to touching, {counts.not_new} with a determinant that you had."
}
