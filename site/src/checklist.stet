// The knots on a friend's card, checked against the album.
import icons { Icon }
import ./belongings
import ./design { Bulbs }
import ./filling
import ./knot { Knot }
import ./paint/lights
import ./paint/pen { Color }
import ./thumbnail { Thumbnail }

pub view Checklist(knots: List<Knot>, bulbs: Bulbs) {
  live colors = lights.colors(bulbs)
  live standings = knots.map(it => belongings.album.standing(it))
  live held_count = @standings.count(it => it == :held)
  live total = if knots.size == 1 { "1 knot" } else { "these {knots.size} knots" }

  <section class="checklist stack" aria-label="The knots on this card">
    <div class="row">
      <p class="tally" role="status">"You already have {@held_count} of {@total}."</p>
      <button disabled={not @standings.has(:missing)} on.click={filling.keep_new(knots)}>
        <Icon name={icons.book_heart}/>"Keep the new ones"
      </button>
    </div>
    if @standings.has(:undecided) {
      <p class="hint">
        "Different knots can share a number. One that has the same number as yours, but another setting, "
        "may or may not be your knot, so it isn't counted or kept."
      </p>
    }
    <ol>
      for i, it in knots key it.setting { <Entry knot={it} color={@colors[i % @colors.size]}/> }
    </ol>
  </section>
}

view Entry(knot: Knot, color: Color) {
  live standing = belongings.album.standing(knot)

  <li class="entry {@standing.name}">
    <Thumbnail key={color} knot={knot} color={color}/>
    <span class="number">{knot.determinant.with_commas()}</span>
    <span class="mark">
      match @standing {
        :held => { <Icon name={icons.check}/>"You have this knot" }
        :missing => { <Icon name={icons.sparkles}/>"New to you" }
        :undecided => {
          <Icon name={icons.circle_question_mark}/>"Same number as yours"
        }
      }
    </span>
  </li>
}
