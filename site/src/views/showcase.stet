// The necklace at full size, to look over, rearrange, unpick and save.
import icons { Icon }
import extra/sortable { Sortable }
import extra/zoomable { Zoomable }
import widgets/dialog
import ../art/seal { Seal }
import ../art/strand { Strand }
import ../art/tube { Tube }
import ../dispute
import ../hoard { Jewel }
import ../picture
import ../session
import ../strands
import ../words
import ./line { Line }
import ./unsaved { UnsavedNotice }

pub view Showcase(on.close) {
  var traced: Jewel? = none

  live cards = strands.cards_for(strands.jewels)

  // This isn't the card's own action, since a card can go while its question is open.
  action unpick(jewel: Jewel) {
    skip if running

    if not dispute.may_change() { return }
    is_sure = await dialog.confirm(
      "Unpick {jewel.maker.name}’s case?",
      detail: words.unpicking(jewel.case, session.courtyard.hoard.basin.size),
      accept: "Unpick it",
      is_destructive: true,
    )

    if is_sure and session.unpick(jewel) and strands.case_count == 0 { await on.close() }
  }

  <dialog.Dialog class="showcase velvet dark" aria-label="The showcase" on.close={on.close()}>
    <header>
      <h2>"Your necklace"</h2>
      if strands.count > 1 { <StrandPicker/> }
      <button class="ghost" on.click={picture.download()}>
        <Icon name={icons.download}/>"Save a picture"
      </button>
      <button class="ghost icon close" aria-label="Close" autofocus on.click={on.close()}>
        <Icon name={icons.x}/>
      </button>
    </header>
    <UnsavedNotice/>
    <Zoomable label="The necklace" most={6.0}>
      <Strand class="large" jewels={strands.jewels}/>
    </Zoomable>
    <p class="hint">"Drag these cards to change the order of the cases."</p>
    <Sortable
      class="labels"
      tabindex="-1"
      items={@cards}
      id={card => card.id}
      name={card => card.jewel.maker.name}
      label="Cases"
      flow={:across}
      on.move={strands.move(value.from.index, value.to.index)}
    >
      view row(card) {
        <Label jewel={card.jewel} on.trace={@traced = card.jewel} on.unpick={unpick(card.jewel)}/>
      }
    </Sortable>
  </dialog.Dialog>
  if @traced is some(jewel) {
    <Line picked={:card(jewel)} on.close={@traced = none}/>
  }
}

view StrandPicker() {
  <div class="strands">
    <button
      class="ghost icon"
      aria-label="Earlier strand"
      disabled={strands.shown == 0}
      on.click={strands.turn_to(strands.shown - 1)}
    >
      <Icon name={icons.chevron_left}/>
    </button>
    <span>"Strand {strands.shown + 1} of {strands.count}"</span>
    <button
      class="ghost icon"
      aria-label="Later strand"
      disabled={strands.shown == strands.count - 1}
      on.click={strands.turn_to(strands.shown + 1)}
    >
      <Icon name={icons.chevron_right}/>
    </button>
  </div>
}

view Label(jewel: Jewel, on.trace, on.unpick) {
  <div class="label">
    <h3>{jewel.maker.name}</h3>
    <svg viewBox="-63 -10 64 20" aria-hidden="true"><Tube case={jewel.case}/></svg>
    <small>"{words.lineage(jewel.maker)}. She liked {words.taste(jewel.maker.taste)}."</small>
    <small class="score">{words.workmanship(jewel.maker, jewel.case)}</small>
    if jewel.is_sealed {
      <small class="score"><Seal/>"Sealed, for meeting a commission"</small>
    }
    <button class="ghost small trace" aria-label="{jewel.maker.name}’s line" on.click={on.trace()}>
      <Icon name={icons.history}/>"Her line"
    </button>
    if jewel.is_sealed {
      <small class="kept">"It can’t be unpicked."</small>
    } else {
      <button
        class="ghost small unpick"
        aria-label="Unpick {jewel.maker.name}’s case"
        on.click={on.unpick()}
      >
        <Icon name={icons.scissors}/>"Unpick"
      </button>
    }
  </div>
}
