// Where the keeper chooses a larva's daughter.
import icons { Icon }
import ../larva { Seat }
import ../session
import ../words
import ./commission_board { CommissionBoard }
import ./folio { Folio }
import ./likings { Prospect }
import ./matchmaker { Matchmaker }

// Time doesn't wait for it. It stays with one larva, so that a choice that comes too late isn't
// made for her daughter.
pub view Nursery(seat: Seat, on.close) {
  live occupant = session.courtyard.larvae[seat].jeweler
  var mother = copy @occupant

  <Folio title="{@mother.name}’s eggs" on.close={on.close()}>
    if @occupant == @mother {
      <Options key={@mother.name} seat={seat}/>
    } else {
      <p role="status">
        if @occupant.mother == @mother.name {
          "{@mother.name} has flown. Her daughter {@occupant.name} likes {words.taste(@occupant.taste)}."
        } else {
          "{@mother.name} is no longer in the basin."
        }
      </p>
      <div class="row">
        <button autofocus on.click={@mother = @occupant}>"See {@occupant.name}’s eggs"</button>
      </div>
    }
    <CommissionBoard/>
  </Folio>
}

view Options(seat: Seat) {
  var is_crossing = false

  fn show_eggs() {
    @is_crossing = false
    Window.focus("cross")
  }

  if @is_crossing {
    <Matchmaker seat={seat} on.done={show_eggs()}/>
  } else {
    <Eggs seat={seat} on.cross={@is_crossing = true}/>
  }
}

view Eggs(seat: Seat, on.cross) {
  live clutch = session.courtyard.clutches[seat]

  <p>"Choose which hatches when she flies. You can change your mind until then."</p>
  <div class="eggs">
    for egg, taste in @clutch.eggs key egg {
      changes = taste.changes_from(@clutch.eggs[0])
      <button
        class="plain egg"
        aria-pressed={@clutch.choice == :egg(egg)}
        on.click={session.choose_egg(seat, egg)}
      >
        <Prospect
          title="Egg {egg + 1}: {if changes.first() is some(change) { "new {change.name}" } else { "like her" }}"
          taste={taste}
          changes={changes}
          is_chosen={@clutch.choice == :egg(egg)}
        />
      </button>
    }
    if @clutch.cross() is some(cross) {
      <div class="cross">
        <Prospect
          title="Crossed with {cross.partner}"
          taste={cross.taste}
          changes={cross.taste.changes_from(@clutch.eggs[0])}
          is_chosen
        />
      </div>
    }
  </div>
  <div class="row">
    <p class="choice" role="status">{words.choice(@clutch.choice)}</p>
    <button on.click={session.choose_egg(seat, none)}>
      <Icon name={icons.dices}/>"Leave it to chance"
    </button>
    <button id="cross" on.click={on.cross()}>
      <Icon name={icons.merge}/>"Cross her with a partner"
    </button>
  </div>
}
