// Finding a partner for a larva, and mixing their likings.
import fields
import extra/data_table { Query }
import ../art/ideal { Ideal }
import ../art/seal { Seal }
import ../crossing { Refusal }
import ../larva { Jeweler, Seat }
import ../row_keys
import ../session
import ../taste { Liking, Taste }
import ../words
import ./likings { Prospect }

pub view Matchmaker(seat: Seat, on.done) {
  var partner: Jeweler? = none

  // It outlasts the table, for a keeper who comes back to try another partner.
  var query = Query { page_size: 10 }

  live partners = session.courtyard.partners(seat)

  // Another tab's courtyard may not have her.
  if @partner is some(partner) and @partners.has(partner) {
    <Mixer seat={seat} partner={partner} on.back={@partner = none} on.done={on.done()}/>
  } else {
    <div class="row">
      <h3>"Find her a partner"</h3>
      <button class="end" autofocus on.click={on.done()}>"Back to her eggs"</button>
    </div>
    <Partners partners={@partners} query={edit @query} on.pick={@partner = value}/>
  }
}

// A partner as the table searches her. Her `id` stays the same when her `place` in the list
// changes.
data Candidate {
  id: Text,
  place: Int,
  name: Text,
  pattern: Text,
  accent: Text,
  ground: Text,
  size: Text,
}

Candidate is fields.Fields

fn candidates_for(partners: [Jeweler]) -> List<Candidate> {
  ids = row_keys.for_rows(partners)
  List.filled_by(partners.size, place => {
    partner = partners[place]
    Candidate {
      id: ids[place],
      place,
      name: partner.name,
      pattern: partner.taste.pattern.name,
      accent: words.liking(partner.taste, :accent),
      ground: words.liking(partner.taste, :ground),
      size: words.liking(partner.taste, :size),
    }
  })
}

view Partners(partners: [Jeweler], edit query: Query, on.pick: Jeweler) {
  live columns = [data_table.column("name", "Partner")]
    + Liking.all.map(liking => data_table.column(liking.name, liking.label, filter: true))
  live candidates = candidates_for(partners)
  live table =
    data_table.table(@candidates, row => row.id, @columns, @query, on.query: @query = value)

  <div class="row">
    <data_table.Search table={@table} label="Search the partners"/>
    for liking in Liking.all { <data_table.Filter table={@table} field={liking.name}/> }
  </div>
  <data_table.Table class="partners" table={@table} label="Partners" cards={false}>
    view cell(row, field) {
      if field == "name" and partners.get(row.place) is some(partner) {
        is_living = session.courtyard.larvae.any(larva => larva.jeweler == partner)
        <button
          class="plain partner"
          aria-label="Cross with {row.name}"
          on.click={on.pick(partner)}
        >
          <Ideal taste={partner.taste}/>{row.name}
          if is_living and session.courtyard.commissions.asks_for(partner.taste) { <Seal/> }
        </button>
      } else {
        "{@table.cell_text(row, field)}"
      }
    }
  </data_table.Table>
  <data_table.Footer table={@table}/>
}

type Outcome = daughter(Taste) | refused(Refusal)

view Mixer(seat: Seat, partner: Jeweler, on.back, on.done) {
  var taken = List<Liking>()

  live mother = session.courtyard.larvae[seat].jeweler
  live outcome = Outcome.daughter(
    crossing.mix(@mother.taste, partner.taste, @taken)
  ) catch refusal {
    :refused(refusal)
  }

  fn pick(liking: Liking, is_partners: Bool) {
    @taken.retain(other => other != liking)
    if is_partners { @taken.push(liking) }
  }

  <h3>"Crossed with {partner.name}"</h3>
  <div class="mixer">
    <div class="stack">
      for liking in Liking.all {
        <div class="liking" role="radiogroup" aria-label={liking.label}>
          <b>{liking.label}</b>
          for side, parent in [@mother, partner] key side {
            is_partners = side == 1
            <label>
              <input
                type="radio"
                name="liking-{liking.name}"
                aria-label="{parent.name}’s {liking.name}: {words.liking(parent.taste, liking)}"
                autofocus={liking == :ground and not is_partners}
                checked={@taken.has(liking) == is_partners}
                on.change={pick(liking, is_partners)}
              />
              <span>
                {words.liking(parent.taste, liking)}
                <small>
                  if is_partners { "{parent.name}’s" } else { "her own" }
                </small>
              </span>
            </label>
          }
        </div>
      }
    </div>
    <div class="outcome" role="status">
      match @outcome {
        :daughter(taste) => <Prospect
          title="Her daughter"
          taste={taste}
          changes={taste.changes_from(@mother.taste)}
        />
        :refused(refusal) => <p class="alert" class.danger={refusal != :nothing_taken}>
          {words.refusal(refusal)}
        </p>
      }
    </div>
  </div>
  <div class="row">
    <button on.click={on.back()}>"Another partner"</button>
    <button
      class="primary end"
      disabled={@outcome is :refused(_)}
      on.click={if session.cross(seat, partner, @taken) { on.done() }}
    >
      "Choose this cross"
    </button>
  </div>
}
