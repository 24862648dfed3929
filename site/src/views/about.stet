// What's going on in the basin, and the way to start it afresh.
import icons { Icon }
import widgets/dialog
import ../commissions { needed_percent }
import ../dispute
import ../old_save
import ../session
import ./salvage { Salvage }
import ./unsaved { UnsavedNotice }

pub view About() {
  var is_open = false

  action start_over() {
    skip if running

    if not dispute.may_change() { return }
    is_sure = await dialog.confirm(
      "Start over?",
      detail: "Your larvae and your necklace will be gone for good.",
      accept: "Empty the basin",
      is_destructive: true,
    )

    if is_sure {
      session.start_over()
      @is_open = false
    }
  }

  <button on.click={@is_open = true}><Icon name={icons.info}/>"About"</button>
  if @is_open {
    <dialog.Dialog aria-label="About the jewelers" on.close={@is_open = false}>
      <div class="stack">
        <Explanation/>
        if old_save.is_kept {
          <p><b>"An old save couldn’t be read. "</b>"It’s kept until you erase it."</p>
          <Salvage/>
        }
        <div class="row">
          <button on.click={start_over()}>"Start over"</button>
          <button class="primary end" on.click={@is_open = false}>"Back to the basin"</button>
        </div>
      </div>
    </dialog.Dialog>
  }
}

view Explanation() {
  // The focus starts here, so that a small screen isn't scrolled to the end.
  <h2 tabindex="-1" autofocus>"About the jewelers"</h2>
  <UnsavedNotice/>
  <p>
    "Caddis larvae are small stream insects that wear tubes made of whatever they find. "
    "Given gold and pearls, real ones will use those too."
  </p>
  <p>
    <b>"The current sorts. "</b>
    "Heavy pieces settle near the middle, and light ones near the wall."
  </p>
  <p>
    <b>"The larvae choose. "</b>
    "Each tries the pieces within her reach, rejects any that would overlap her case, and adds "
    "the best fit. As she grows she trims the oldest end, and those pieces fall back in."
  </p>
  <p>
    <b>"You supply them. "</b>
    "Keep a larva’s two favorites stocked and she’ll make the pattern that she inherited. "
    "Let them run out, and she’ll make do with whatever you give her."
  </p>
  <p>
    <b>"The cases are yours. "</b>
    "When an adult flies off, her case joins your necklace and her daughter hatches."
  </p>
  <p>
    <b>"Unpick a case. "</b>
    "If one spoils the strand, press “Look closer”, and then “Unpick” on its card. Its pieces go "
    "back in the basin, and its maker can no longer be a partner. There’s no undo, and a sealed "
    "case can’t be unpicked."
  </p>
  <p>
    <b>"Choose her daughter. "</b>
    "A taste is four likings: ground, accent, pattern and size. Each larva carries four eggs. The "
    "first has her taste, and the others each differ in one liking. Choose one any time before she "
    "flies, or one hatches at random. An egg on her name tag means that you’ve chosen."
  </p>
  <p>
    <b>"Or cross her. "</b>
    "Her partner can be another larva, or the maker of any case on your necklace. You pick whose "
    "liking her daughter gets, for each of the four. “Her line” shows where a taste came from."
  </p>
  <p>
    <b>"Fill commissions. "</b>
    "Each asks for one exact taste, and a red seal marks whatever matches. Breed a larva with that "
    "taste and keep her favorites stocked. If her case is at least {needed_percent}% to her taste, "
    "it wears the seal for good, and another commission opens."
  </p>
}
