import ./art/stones
import ./views/basin { Basin }

view Page() {
  <main class="light">
    <svg class="definitions" aria-hidden="true"><stones.Definitions/></svg>
    <header>
      <hgroup>
        <h1>"The Caddis Jewelers"</h1>
        <p>
          "Five stream larvae build their cases from whatever you scatter. When they fly, the cases are yours."
        </p>
      </hgroup>
    </header>
    <section class="courtyard" aria-label="Courtyard"><Basin/></section>
  </main>
}
