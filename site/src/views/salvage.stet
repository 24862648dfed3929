// What the keeper can do about a save that couldn't be read.
import icons { Icon }
import widgets/dialog
import ../old_save
import ../saving

// Once it's dismissed, it only comes back if the old save gets in the way.
pub view SalvageWarning() {
  var is_shown = saving.is_standing_in

  task show_again {
    restart on old_save.is_in_the_way

    if old_save.is_in_the_way { @is_shown = true }
  }

  if @is_shown and (saving.is_standing_in or old_save.is_in_the_way) {
    <div class="salvage alert warning row" role="alert">
      if saving.is_standing_in {
        <p>"Your saved basin couldn’t be read, so this is a new one."</p>
      }
      <Salvage/>
      <button class="ghost icon end" aria-label="Dismiss the warning" on.click={@is_shown = false}>
        <Icon name={icons.x}/>
      </button>
    </div>
  }
}

pub view Salvage() {
  action erase() {
    skip if running

    is_sure = await dialog.confirm(
      "Erase the old save?",
      detail: "The save that couldn’t be read will be gone for good. This courtyard stays as it is.",
      accept: "Erase it",
      is_destructive: true,
    )

    if is_sure { saving.erase_old_save() }
  }

  if old_save.is_in_the_way {
    <p><b>"The old save takes up so much room that it’s preventing saving."</b></p>
  }
  <div class="row">
    <button on.click={old_save.download()}>"Download the old save"</button>
    <button on.click={erase()}>"Erase the old save"</button>
  </div>
}
