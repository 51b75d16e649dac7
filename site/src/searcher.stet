// The controls that fill the album from random settings.
import icons { Icon }
import ./belongings
import ./filling
import ./hunt
import ./knot
import ./places

const tries = 200

data Report { tried: Int = 0, found: Int = 0 }

var report: Report? = none

live is_complete = belongings.album.is_complete()

action search() {
  skip if running

  var rng = hunt.fresh_rng(), so_far = Report {}
  while so_far.tried < tries and not @is_complete {
    is_new = knot.tie(hunt.random_setting(edit rng)) is some(tied) and filling.keep(tied)
    so_far = Report { tried: so_far.tried + 1, found: so_far.found + Int(is_new) }
    @report = so_far

    // The pause after a find lets each knot be seen to arrive.
    await sleep(if is_new { 300ms } else { 10ms })
  }
}

pub view Searcher() {
  <div class="row">
    <button
      class="primary"
      disabled={@is_complete}
      on.click={if search.running { search.stop() } else { search() }}
    >
      if search.running and not @is_complete {
        <Icon name={icons.square}/>"Stop searching"
      } else {
        <Icon name={icons.search}/>"Search for missing knots"
      }
    </button>
    <p class="hint" id="search-report" role="status" aria-busy={search.running}>
      if @report is some(counts) {
        "Tried {counts.tried.with_noun("setting", "settings")}: {counts.found} new for the album."
      } else if not @is_complete {
        "A search tries {tries} random settings."
      }
    </p>
  </div>
  if @is_complete {
    <p class="complete" role="status">
      <Icon name={icons.party_popper}/>
      "Congratulations! You've found all {places.all.size}, and your album is complete."
    </p>
  }
}
