// A larva's line, from her back to its first.
import ../ancestry
import ../art/seal { Seal }
import ../art/tube { Tube }
import ../hoard { Jewel }
import ../larva { Jeweler, Seat }
import ../session
import ../words
import ./folio { Folio }
import ./likings { Likings }
import ./orders { Wanted }

// Where her line was asked for. That tells her from a namesake who's like her in every way.
pub type Pick = portrait(Seat) | card(Jewel)

// She may be in the basin, on the necklace or unpicked, and may move on while it's open.
pub view Line(jeweler: Jeweler, picked: Pick, on.close) {
  live larvae = session.courtyard.larvae
  live necklace = session.courtyard.hoard.necklace
  live unpicked = session.courtyard.unpicked
  live seat: Int? = match picked {
    :portrait(hers) => if @larvae[hers].jeweler == jeweler { hers } else { none }
    :card(jewel) if @necklace.has(jewel) or @unpicked.has(jeweler) => none
    // Another tab's save has set the courtyard back to before she flew.
    :card(_) => @larvae.find_where(larva => larva.jeweler == jeweler)
  }

  live hers = if @seat is some(seat) {
    Jewel { maker: jeweler, case: session.courtyard.hoard.cases[seat] }
  } else if picked is :card(card) {
    @necklace.first_where(jewel => jewel == card)
  } else {
    @necklace.last_where(jewel => jewel.maker == jeweler)
  }

  live is_known = @hers is not none or @unpicked.has(jeweler)
  live line = if @is_known { ancestry.line(jeweler, @necklace, @unpicked) } else { [] }
  live mothers_at_end = if @line.last() is some(earliest) {
    ancestry.possible_mothers(earliest, ancestry.flown(@necklace, @unpicked)).size
  } else {
    0
  }

  <Folio title="{jeweler.name}’s line" on.close={on.close()}>
    if @line.is_empty() { <p>"{jeweler.name} is no longer in this courtyard."</p> }
    <ol class="line">
      for index, maker in @line key index row_height 110 {
        <Generation
          maker={maker}
          jewel={
            if index == 0 { @hers } else { @necklace.first_where(jewel => jewel.maker == maker) }
          }
          mother={@line.get(index + 1)}
          possible_mothers={@mothers_at_end}
          is_living={index == 0 and @seat is not none}
        />
      }
    </ol>
  </Folio>
}

// She has no `jewel` if her case was unpicked. The last has no `mother`, but may have several
// `possible_mothers`.
view Generation(
  maker: Jeweler,
  jewel: Jewel?,
  mother: Jeweler?,
  possible_mothers: Size,
  is_living: Bool,
) {
  live taste = maker.taste

  <li class="generation">
    if jewel is some(hers) {
      <svg viewBox="-70 -12 74 24" role="img" aria-label="{maker.name}’s case">
        <Tube case={hers.case}/>
      </svg>
    } else {
      <p class="unpicked">"Case unpicked"</p>
    }
    <div>
      <h3>{maker.name}</h3>
      <small class="lineage">{words.lineage(maker)}</small>
      <Likings taste={@taste} marked={@taste.changes_from(mother?.taste else @taste)}/>
      if mother is some(known) {
        <p class="changes">{words.changes(known.taste, @taste)}</p>
      } else if possible_mothers > 1 {
        <p>{words.namesakes(possible_mothers)}</p>
      }
      if jewel is some(hers) {
        <small class="work">
          if is_living { "In the basin · " }
          {words.workmanship(maker, hers.case)}
          if hers.is_sealed { " · "<Seal/>" Sealed" }
        </small>
      }
      if is_living { <Wanted taste={@taste}/> }
    </div>
  </li>
}
