import ./dials { Dials }
import ./readout { Readout }
import ./stage { Stage }

view Page() {
  <main class="dark">
    <header class="masthead">
      <h1>"Knots of Fairy Lights"</h1>
      <p>
        "Three waves tie a string of lights in a knot. Turn a dial, and see when the knot changes."
      </p>
    </header>
    <section class="workshop" aria-label="Workshop">
      <Stage/>
      <div class="controls">
        <Dials/>
        <Readout/>
      </div>
    </section>
  </main>
}
