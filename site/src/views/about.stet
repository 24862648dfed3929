// What's going on in the basin, and the way to start it afresh.
import icons { Icon }
import widgets/dialog
import ../old_save
import ../session
import ./salvage { Salvage }
import ./unsaved { UnsavedNotice }

pub view About() {
  var is_open = false

  action start_over() {
    skip if running

    if not session.may_change() { return }
    is_sure = await dialog.confirm(
      "Start over?",
      detail: "Your larvae and your necklace will be gone for good.",
      accept: "Empty the basin",
      is_destructive: true,
    )

    if is_sure {
      session.start_over()
      @is_open = false
    }
  }

  <button on.click={@is_open = true}><Icon name={icons.info}/>"About"</button>
  if @is_open {
    <dialog.Dialog aria-label="About the jewelers" on.close={@is_open = false}>
      <div class="stack">
        <Explanation/>
        <UnsavedNotice/>
        if old_save.is_kept {
          <p><b>"An old save couldn’t be read. "</b>"It’s kept until you erase it."</p>
          <Salvage/>
        }
        <div class="row">
          <button on.click={start_over()}>"Start over"</button>
          <button class="primary end" autofocus on.click={@is_open = false}>
            "Back to the basin"
          </button>
        </div>
      </div>
    </dialog.Dialog>
  }
}

view Explanation() {
  <h2>"About the jewelers"</h2>
  <p>
    "Caddis larvae are small stream insects that wear tubes made of whatever they find. "
    "Given gold and pearls, real ones will use those too."
  </p>
  <p>
    <b>"The current sorts. "</b>
    "Heavy pieces settle near the middle, and light ones near the wall."
  </p>
  <p>
    <b>"The larvae choose. "</b>
    "Each tries the pieces within her reach, rejects any that would overlap her case, and adds "
    "the best fit. As she grows she trims the oldest end, and those pieces fall back in."
  </p>
  <p>
    <b>"You supply them. "</b>
    "Keep a larva’s two favorites stocked and she’ll make the pattern that she inherited. "
    "Let them run out, and she’ll make do with whatever you give her."
  </p>
  <p>
    <b>"The cases are yours. "</b>
    "When an adult flies off, a daughter hatches with nearly the same taste."
  </p>
}
