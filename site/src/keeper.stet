// The album's controls beside the dials.
import icons { Icon }
import ./album
import ./belongings
import ./filling
import ./knot { Knot, least_gap }
import ./workshop

// What the album has for the determinant that's on the dials.
live held: Knot? = if workshop.current is some(tied) {
  belongings.album.knots.get(tied.determinant)
} else {
  none
}

live is_there = @held?.setting == workshop.setting
live would_replace = @held is not none and not @is_there
live can_keep = workshop.current is some(tied) and album.belongs(tied) and not @is_there

fn explain() -> Text {
  tied = workshop.current else return "A string that touches itself can't go in the album."
  if not album.belongs(tied) {
    return "It nearly touches itself. The album needs a gap of {least_gap} mm."
  }

  if @is_there { return "This one is in your album." }
  number = tied.determinant.with_commas()
  if @would_replace {
    "Your album's {number} has another setting."
  } else {
    "Your album has no {number} yet."
  }
}

// The press does what its label said, even if another tab has filled the place since.
fn keep() {
  tied = workshop.current else return
  if @would_replace { filling.keep_instead(tied) } else { _ = filling.keep(tied) }
}

pub view Keeper() {
  <div class="keeper">
    <div class="row">
      <button disabled={not @can_keep} aria-describedby="keep-reason" on.click={keep()}>
        <Icon name={icons.book_heart}/>
        if @would_replace { "Keep this one instead" } else { "Keep it in the album" }
      </button>
      <a class="end" href="#album">
        "Your album: {filling.progress}"<Icon name={icons.arrow_down}/>
      </a>
    </div>
    <p class="hint" id="keep-reason" role="status">{explain()}</p>
  </div>
}

pub view Clue() {
  live sought = workshop.hinted?.determinant
  live is_shown = @sought is some(determinant) and not belongings.album.knots.has(determinant)

  // It's there even when it's empty, so that a screen reader hears its words arrive.
  <p id="clue" role="status" class={if @is_shown { "clue" } else { "sr-only" }}>
    if @is_shown and @sought is some(determinant) {
      <Icon name={icons.lightbulb}/>"Turn the depth dial to find {determinant.with_commas()}."
    }
  </p>
}
