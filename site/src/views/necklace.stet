// The newest strand of the necklace, and an account of where all the pieces are.
import icons { Icon }
import ../art/strand { Strand }
import ../session
import ../strands
import ./showcase { Showcase }

pub view Necklace() {
  var is_open = false

  // The showcase stays on its strand, even if a new one is begun meanwhile.
  fn open() {
    strands.turn_to(strands.shown)
    @is_open = true
  }

  fn close() {
    strands.follow_newest()
    @is_open = false

    // The focus can't go back to "Look closer" if that's now disabled.
    if strands.case_count == 0 { Window.focus("necklace-title") }
  }

  <section class="necklace panel velvet dark" aria-label="Your necklace">
    <header>
      <h2 id="necklace-title" tabindex="-1">
        "Your necklace "
        <small>
          {strands.case_count.with_noun("case", "cases")}
          if strands.count > 1 { " on {strands.count} strands" }
        </small>
      </h2>
      <button class="ghost" disabled={strands.case_count == 0} on.click={open()}>
        <Icon name={icons.zoom_in}/>"Look closer"
      </button>
    </header>
    <div class="display">
      <Strand id="strand" jewels={strands.jewels}/>
      if strands.case_count == 0 {
        <p>"When a larva flies off, her empty case is strung here."</p>
      }
    </div>
    <Ledger/>
  </section>
  if @is_open { <Showcase on.close={close()}/> }
}

view Ledger() {
  live loose = session.courtyard.hoard.basin.size
  live worn = session.courtyard.hoard.cases.sum(case => case.tiles.size)
  live strung = session.courtyard.hoard.necklace.sum(jewel => jewel.case.tiles.size)

  <p class="ledger">
    <b>{session.courtyard.hoard.scattered.with_commas()}</b>" pieces: "
    <b>{@loose.with_commas()}</b>" in the basin, "
    <b>{@worn.with_commas()}</b>" in cases, "
    <b>{@strung.with_commas()}</b>" on the necklace"
  </p>
}
