// A larva's line, from her back to its first.
import ../ancestry { Generation }
import ../art/seal { Seal }
import ../art/tube { Tube }
import ../session
import ../whereabouts { Pick, Whereabouts, of_foremother }
import ../words
import ./commission_board { Wanted }
import ./folio { Folio }
import ./likings { Likings }

pub view Line(picked: Pick, on.close) {
  // These change seldom, so the line isn't traced again on every frame.
  live necklace = session.courtyard.hoard.necklace
  live unpicked = session.courtyard.unpicked

  live her = picked.jeweler()
  live found = picked.find_in(session.courtyard)
  live line = ancestry.line(@her, @necklace, @unpicked)

  <Folio title="{@her.name}’s line" on.close={on.close()}>
    if @found is none { <p>"{@her.name} is no longer in this courtyard."</p> }
    <ol class="line">
      if @found is some(hers) {
        for index, generation in @line key index row_height 110 {
          <Entry
            generation={generation}
            place={if index == 0 { hers } else { of_foremother(generation.jeweler, @necklace) }}
          />
        }
      }
    </ol>
  </Folio>
}

view Entry(generation: Generation, place: Whereabouts) {
  live her = generation.jeweler
  live case = place.case()
  live changes = match generation.mother {
    :known(mother) => @her.taste.changes_from(mother.taste)
    else => []
  }

  <li class="generation">
    if @case is some(case) {
      <svg viewBox="-70 -12 74 24" role="img" aria-label="{@her.name}’s case">
        <Tube case={case}/>
      </svg>
    } else {
      <p class="unpicked">"Case unpicked"</p>
    }
    <div>
      <h3>{@her.name}</h3>
      <small class="lineage">{words.lineage(@her)}</small>
      <Likings taste={@her.taste} marked={@changes}/>
      match generation.mother {
        :known(mother) => <p class="changes">{words.changes(mother.taste, @her.taste)}</p>
        :one_of(count) => <p>{words.namesakes(count)}</p>
        :nobody => {}
      }
      if @case is some(case) {
        <small class="work">
          if place is :in_basin(_) { "In the basin · " }
          {words.workmanship(@her, case)}
          if place is :strung(jewel) and jewel.is_sealed { " · "<Seal/>" Sealed" }
        </small>
      }
      if place is :in_basin(_) { <Wanted taste={@her.taste}/> }
    </div>
  </li>
}
