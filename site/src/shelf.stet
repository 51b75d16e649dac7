// The list of collected knots, and the button that adds to it.
import icons { Icon }
import extra/sortable { Sortable }
import ./belongings
import ./collection { capacity }
import ./hanging
import ./knot { Knot, least_gap }
import ./thumbnail { Thumbnail }
import ./workshop

// Why the knot on the dials can't be hung, or none if it can.
live obstacle: Text? = obstacle_to(workshop.current)

fn obstacle_to(candidate: Knot?) -> Text? {
  tied = candidate else return "A string that touches itself can't go on the card."
  if belongings.card.settings().has(tied.setting) { return "This one is on your card." }
  match try belongings.card.refusal(tied) {
    :nearly_touches =>
      "It nearly touches itself at the red ring. The card needs a gap of {least_gap} mm."
    :determinant_taken =>
      "Your card has a {tied.determinant.with_commas()} already, so this one isn't provably new."
    :full => "Your card is full. Take a knot down to make room."
  }
}

// The children are more buttons for the same row.
pub view HangControls(children: view()) {
  <div class="hanging">
    <div class="row">
      <button
        class="primary"
        disabled={@obstacle is not none}
        on.click={if workshop.current is some(tied) { hanging.hang(tied) }}
      >
        <Icon name={icons.plus}/>"Hang it on the card"
      </button>
      children()
      <a class="end" href="#card">
        "Your card: {belongings.card.knots.size} of {capacity}"<Icon name={icons.arrow_down}/>
      </a>
    </div>
    <p class="hint" id="obstacle" role="status">
      {@obstacle else "No knot on your card has this determinant."}
    </p>
  </div>
}

pub view Shelf() {
  if belongings.card.knots.is_empty() {
    <p class="empty">"No knots yet. Hang one from the dials, or let the page collect some."</p>
  } else {
    <Sortable
      class="shelf"
      items={belongings.card.knots}
      id={it => it.setting}
      name={it => "Knot {it.determinant.with_commas()}"}
      label="Your knots"
      flow={:across}
      on.move={hanging.reorder(value)}
    >
      view row(it) { <Tile knot={it}/> }
    </Sortable>
  }
}

view Tile(knot: Knot) {
  live number = knot.determinant.with_commas()

  <div class="tile">
    <button
      class="plain open"
      aria-label="Put knot {@number} on the dials"
      on.click={workshop.put_on_dials(knot)}
    >
      <Thumbnail knot={knot}/>
      <span>{@number}</span>
    </button>
    <button
      class="plain remove"
      aria-label="Take down knot {@number}"
      on.click={hanging.take_down(knot)}
    >
      <Icon name={icons.x}/>
    </button>
  </div>
}
