// The necklace, a strand at a time.
import icons { Icon }
import ../art/strand { Strand, places }
import ../session

// The strand that the keeper has turned back to. With none, the newest is shown.
var earlier_strand: Int? = none

live total = session.courtyard.hoard.necklace.size
live strand_count = max(@total.ceil_div(places), 1)
live shown = min(@earlier_strand else @strand_count, @strand_count - 1)
live jewels = session.courtyard.hoard.necklace[@shown * places..min((@shown + 1) * places, @total)]

fn turn_to(index: Int) {
  @earlier_strand = if index < @strand_count - 1 { index } else { none }
}

pub view Necklace() {
  <section class="necklace panel velvet dark" aria-label="Your necklace">
    <header>
      <h2>"Your necklace "<small>{@total.with_noun("case", "cases")}</small></h2>
      if @strand_count > 1 { <StrandPicker/> }
    </header>
    <div class="display">
      <Strand id="strand" jewels={@jewels}/>
      if @total == 0 {
        <p>"When a larva flies off, her empty case is strung here."</p>
      }
    </div>
    <Ledger/>
  </section>
}

view StrandPicker() {
  <div class="strands">
    <button
      class="ghost icon small"
      aria-label="Earlier strand"
      disabled={@shown == 0}
      on.click={turn_to(@shown - 1)}
    >
      <Icon name={icons.chevron_left}/>
    </button>
    <span>"Strand {@shown + 1} of {@strand_count}"</span>
    <button
      class="ghost icon small"
      aria-label="Later strand"
      disabled={@shown == @strand_count - 1}
      on.click={turn_to(@shown + 1)}
    >
      <Icon name={icons.chevron_right}/>
    </button>
  </div>
}

view Ledger() {
  live loose = session.courtyard.hoard.basin.size
  live worn = session.courtyard.hoard.cases.sum(case => case.tiles.size)
  live strung = session.courtyard.hoard.necklace.sum(jewel => jewel.case.tiles.size)

  <p class="ledger">
    <b>{session.courtyard.hoard.scattered.with_commas()}</b>" pieces: "
    <b>{@loose.with_commas()}</b>" in the basin, "
    <b>{@worn.with_commas()}</b>" in cases, "
    <b>{@strung.with_commas()}</b>" on the necklace"
  </p>
}
