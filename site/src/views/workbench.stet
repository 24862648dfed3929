// The five larvae, and a close look at the one that's chosen.
import icons { Icon }
import widgets/tabs
import ../art/seal { Seal }
import ../art/stones { Swatch }
import ../hand
import ../larva { Jeweler, Seat, percent_grown }
import ../piece { Material }
import ../session
import ../words
import ./closeup { Closeup }
import ./commission_board { Wanted }
import ./line { Line }
import ./nursery { Nursery }

const seats: List<Seat> = [0, 1, 2, 3, 4]

// With fewer than this to choose from, she seldom finds one that fits.
const low_stock = 6

fn is_low(material: Material) -> Bool { session.stock[Int(material)] < low_stock }

pub view Workbench() {
  var is_breeding = false
  var traced: Jeweler? = none

  <section class="workbench panel" aria-label="Larvae">
    <tabs.Tabs
      id="larvae"
      aria-label="Larvae"
      items={seats}
      selected={session.watched}
      on.select={session.watch(value)}
    >
      view label(seat) { <NameTag seat={seat}/> }
    </tabs.Tabs>
    <tabs.Panel id="larvae">
      <Portrait seat={session.watched} on.breed={@is_breeding = true} on.trace={@traced = value}/>
    </tabs.Panel>
  </section>
  if @is_breeding {
    <Nursery seat={session.watched} on.close={@is_breeding = false}/>
  }
  if @traced is some(jeweler) {
    <Line picked={:portrait(session.watched, jeweler)} on.close={@traced = none}/>
  }
}

view NameTag(seat: Seat) {
  live jeweler = session.courtyard.larvae[seat].jeweler

  <span class="name">
    {@jeweler.name}
    if is_low(@jeweler.taste.ground) or is_low(@jeweler.taste.accent) {
      <span class="needy" role="img" aria-label="is short of a favorite"></span>
    }
  </span>
  <span class="signs">
    if session.courtyard.commissions.asks_for(@jeweler.taste) {
      <span
        class="commissioned"
        role="img"
        aria-label="matches a commission"
        title="She matches a commission"
      >
        <Seal/>
      </span>
    }
    <span class="growth">
      <span style.width="{percent_grown(session.courtyard.hoard.cases[seat])}%"></span>
    </span>
    if session.courtyard.clutches[seat].choice is not none {
      <span
        class="chosen"
        role="img"
        aria-label="has her daughter chosen"
        title="Her daughter is chosen"
      >
        <Icon name={icons.egg}/>
      </span>
    }
  </span>
}

view Portrait(seat: Seat, on.breed, on.trace: Jeweler) {
  live jeweler = session.courtyard.larvae[seat].jeweler
  live activity = session.courtyard.larvae[seat].activity
  live case = session.courtyard.hoard.cases[seat]

  <figure>
    <Closeup key={(seat, @jeweler.name)} seat={seat}/>
    <figcaption>{words.activity(@activity, session.courtyard.hoard.basin.is_empty())}</figcaption>
  </figure>
  <div class="about">
    <h2>{@jeweler.name}" "<small>{words.lineage(@jeweler)}</small></h2>
    <p class="taste">"She likes {words.taste(@jeweler.taste)}."</p>
    <div class="row">
      <Favorite material={@jeweler.taste.accent}/>
      <Favorite material={@jeweler.taste.ground}/>
      <p class="progress">"{percent_grown(@case)}% grown · {words.workmanship(@jeweler, @case)}"</p>
    </div>
    <div class="row">
      <button class="small" on.click={on.breed()}>
        <Icon name={icons.egg}/>"Choose her daughter"
      </button>
      <button class="small" on.click={on.trace(@jeweler)}>
        <Icon name={icons.history}/>"Her line"
      </button>
      <Wanted taste={@jeweler.taste}/>
    </div>
  </div>
}

view Favorite(material: Material) {
  <button
    class="small"
    aria-label="Scatter {material.name}"
    disabled={session.courtyard.room() == 0}
    on.click={hand.throw_handful(material)}
  >
    <Icon name={icons.plus}/>
    <Swatch material={material}/>
    {material.label}
    if is_low(material) { <strong>"low"</strong> }
  </button>
}
