import router
import widgets/toasts
import ./album
import ./belongings
import ./collector { SurpriseButton }
import ./designer { CardMaker }
import ./dials { Dials }
import ./filling
import ./gallery { Gallery }
import ./keeper { Clue, Keeper }
import ./paint/pen { Ink, Lettering }
import ./readout { Readout }
import ./sharing { Received }
import ./shelf { HangControls }
import ./stage { Stage }
import ./working { Working }

with Lettering = Ink {}

// Only "Keep this one instead" and its Undo use the one method that can change a filled place.
claim never uses album.Album.replace except [filling.keep_instead]

view Page() {
  <main class="dark" id="top">
    <header class="masthead">
      <h1>"Knots of Fairy Lights"</h1>
      if router.query("card") is none {
        <p>
          "Three waves tie a string of lights in a knot. Turn a dial, and see when the knot changes."
        </p>
      }
    </header>
    if router.query("card") is some(text) {
      <Received text={text}/>
    } else {
      if belongings.card_notice is some(notice) {
        <p class="alert warning notice" role="alert">{notice}</p>
      }
      if belongings.album_notice is some(notice) {
        <p class="alert warning notice" role="alert">{notice}</p>
      }
      <Workshop/>
      <Working/>
      <CardMaker/>
      <Gallery/>
    }
    <toasts.ToastList/>
  </main>
}

view Workshop() {
  <section class="workshop" aria-label="Workshop">
    <Stage/>
    <div class="controls">
      <Dials/>
      <Clue/>
      <Readout/>
      <HangControls><SurpriseButton/></HangControls>
      <Keeper/>
    </div>
  </section>
}
