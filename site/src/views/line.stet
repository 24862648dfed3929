// A larva's line, from her back to its first.
import ../ancestry
import ../art/seal { Seal }
import ../art/tube { Tube }
import ../hoard { Jewel }
import ../larva { Jeweler }
import ../session
import ../words
import ./folio { Folio }
import ./likings { Likings }
import ./orders { Wanted }

// She may be in the basin or on the necklace, and may go from one to the other while it's open.
pub view Line(jeweler: Jeweler, on.close) {
  live seat = session.courtyard.larvae.find_where(larva => larva.jeweler == jeweler)
  live necklace = session.courtyard.hoard.necklace
  live hers = if @seat is some(seat) {
    Jewel { maker: jeweler, case: session.courtyard.hoard.cases[seat] }
  } else {
    @necklace.first_where(jewel => jewel.maker == jeweler)
  }

  live line = if @hers is some(hers) { ancestry.line(hers, @necklace) } else { [] }

  <Folio title="{jeweler.name}’s line" on.close={on.close()}>
    if @line.is_empty() { <p>"{jeweler.name} is no longer in this courtyard."</p> }
    <ol class="line">
      for index, jewel in @line key index row_height 110 {
        <Generation
          jewel={jewel}
          mother={@line.get(index + 1)?.maker}
          is_living={index == 0 and @seat is not none}
        />
      }
    </ol>
  </Folio>
}

view Generation(jewel: Jewel, mother: Jeweler?, is_living: Bool) {
  live taste = jewel.maker.taste

  <li class="generation">
    <svg viewBox="-70 -12 74 24" role="img" aria-label="{jewel.maker.name}’s case">
      <Tube case={jewel.case}/>
    </svg>
    <div>
      <h3>{jewel.maker.name}</h3>
      <small class="lineage">{words.lineage(jewel.maker)}</small>
      <Likings taste={@taste} marked={@taste.changes_from(mother?.taste else @taste)}/>
      if mother is some(known) {
        <p class="changes">{words.changes(known.taste, @taste)}</p>
      }
      <small class="work">
        if is_living { "In the basin · " }
        {words.workmanship(jewel.maker, jewel.case)}
        if jewel.is_sealed { " · "<Seal/>" Sealed" }
      </small>
      if is_living { <Wanted taste={@taste}/> }
    </div>
  </li>
}
