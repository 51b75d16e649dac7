import widgets/toasts
import ./dials { Dials }
import ./keeping
import ./readout { Readout }
import ./shelf { HangButton, Shelf }
import ./stage { Stage }

view Page() {
  <main class="dark" id="top">
    <header class="masthead">
      <h1>"Knots of Fairy Lights"</h1>
      <p>
        "Three waves tie a string of lights in a knot. Turn a dial, and see when the knot changes."
      </p>
    </header>
    <section class="workshop" aria-label="Workshop">
      <Stage/>
      <div class="controls">
        <Dials/>
        <Readout/>
        <HangButton/>
      </div>
    </section>
    <section class="card-maker" id="card" aria-label="Your card">
      <Shelf/>
      <button class="ghost" disabled={keeping.kept.knots.is_empty()} on.click={keeping.clear()}>
        "Take all down"
      </button>
    </section>
    <toasts.ToastList/>
  </main>
}
