// The album's places.
import icons { Icon }
import ./belongings
import ./filling
import ./hanging
import ./knot { Knot, least_gap }
import ./paint/lights
import ./paint/pen { Color }
import ./places { Place }
import ./searcher { Searcher }
import ./thumbnail { Thumbnail }
import ./workshop

const colors = lights.colors(:festive)

pub view Gallery() {
  <section class="album stack" id="album" aria-label="Your album">
    <h2>"Your album " <span>{filling.progress}</span></h2>
    <p class="about">
      "There's a place for each determinant that a knot with a gap of at least {least_gap} mm can have. "
      "A place stands for a determinant, which different knots can share. "
      "A knot stays here when it's taken down, and can be hung again while your card has room."
    </p>
    <Searcher/>
    <ul class="places">
      for i, place in places.all { <Pocket place={place} color={colors[i % colors.size]}/> }
    </ul>
  </section>
}

view Pocket(place: Place, color: Color) {
  live number = place.determinant.with_commas()
  live held = belongings.album.knots.get(place.determinant)

  // The place takes the focus when its button goes.
  <li
    tabindex="-1"
    class="place"
    id="place-{place.determinant}"
    class.filled={@held is not none}
    style.--tint="rgb({color.red} {color.green} {color.blue})"
  >
    if @held is some(knot) {
      <button
        class="plain picture"
        aria-label="Put the album's {@number} on the dials"
        on.click={workshop.put_on_dials(knot)}
      >
        <Thumbnail key={knot.setting} knot={knot} color={color}/>
      </button>
    } else {
      <div class="picture missing" role="img" aria-label="Not found yet">"?"</div>
    }
    <span class="number">{@number}</span>
    if place.is_rare { <span class="rare">"Rare"</span> }
    if @held is some(knot) {
      <Offer knot={knot}/>
    } else {
      <button class="offer small ghost" aria-label="Hint for {@number}" on.click={give_hint(place)}>
        <Icon name={icons.lightbulb}/>"Hint"
      </button>
    }
  </li>
}

fn give_hint(place: Place) {
  workshop.follow_hint(place)
  Window.focus("phase-depth")
  Window.scroll_to("dials")
}

view Offer(knot: Knot) {
  live number = knot.determinant.with_commas()

  if belongings.card.has(knot) {
    <span class="offer hung">"On your card"</span>
  } else if belongings.card.refusal(knot) is some(:determinant_taken) {
    <button class="offer small" aria-label="Swap {@number}" on.click={hanging.swap_in(knot)}>
      <Icon name={icons.arrow_left_right}/>"Swap"
    </button>
  } else {
    <button
      class="offer small"
      aria-label="Hang {@number}"
      disabled={belongings.card.is_full()}
      on.click={hanging.hang(knot)}
    >
      <Icon name={icons.plus}/>"Hang"
    </button>
  }
}
