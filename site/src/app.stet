import icons { Icon }
import widgets/dialog
import widgets/toasts
import ./art/stones
import ./clock
import ./courtyard { Courtyard }
import ./dispute
import ./hoard { Hoard }
import ./old_save
import ./other_tabs
import ./save_slot
import ./saving
import ./session
import ./views/about { About }
import ./views/basin { Basin }
import ./views/commission_board { CommissionBoard }
import ./views/dishes { Dishes }
import ./views/necklace { Necklace }
import ./views/salvage { SalvageWarning }
import ./views/unsaved { UnsavedNotice }
import ./views/which_to_keep { WhichToKeep }
import ./views/workbench { Workbench }
import ./words

// Once the page is open, only a yes to this one question starts the courtyard afresh.
claim before session.start_over() { dialog.confirm("Start over?") returned true }
claim never uses Courtyard.new except [session.start_over, session.opening_courtyard]

// Otherwise it's replaced whole only by following another tab.
claim never uses session.adopt except [other_tabs.follow]

// A case is unpicked only after a yes to the question that has its maker's name and its number of
// pieces, and it's that case that the courtyard is given.
claim before Courtyard.unpick(_, jewel) {
  any loose: Size {
    dialog.confirm(
      "Unpick {jewel.maker.name}’s case?",
      detail: words.unpicking(jewel.case, loose),
    ) returned true
  }
}

claim never uses Hoard.unpick except [Courtyard.unpick]

// Erasing the old save has a question of its own.
claim before saving.erase_old_save() { dialog.confirm("Erase the old save?") returned true }
claim never uses old_save.erase except [saving.erase_old_save]

// Nothing is stored without first looking for another tab's save.
claim before Storage.set(_, _, _) { other_tabs.look() called }
claim never uses Storage.set except [save_slot.write, save_slot.erase_replaced, old_save.erase]
claim never uses save_slot.write except [saving.save, dispute.keep_this_one]
claim never uses save_slot.erase_replaced except [save_slot.write, session.start_over]

view Page() {
  <main class="light">
    <svg class="definitions" aria-hidden="true"><stones.Definitions/></svg>
    <header>
      <hgroup>
        <h1>"The Caddis Jewelers"</h1>
        <p>
          "Five stream larvae build their cases from whatever you scatter. When they fly, the cases are yours."
        </p>
      </hgroup>
      <UnsavedNotice/>
      <Controls/>
    </header>
    if old_save.is_kept { <SalvageWarning/> }
    <section class="courtyard" aria-label="Courtyard"><Basin/><Dishes/><CommissionBoard/></section>
    <div class="panels"><Workbench/><Necklace/></div>
    <WhichToKeep/>
    <toasts.ToastList/>
    <dialog.ConfirmDialog/>
  </main>
}

view Controls() {
  <div class="row">
    if other_tabs.is_tended_elsewhere { <p>"Another tab has the basin."</p> }
    if dispute.rival is not none { <p>"Not saved yet."</p> }
    <button on.click={clock.toggle_pause()}>
      <Icon name={if clock.is_paused { icons.play } else { icons.pause }}/>
      if clock.is_paused { "Resume" } else { "Pause" }
    </button>
    <button aria-pressed={clock.is_hurried} on.click={clock.toggle_hurry()}>
      <Icon name={icons.fast_forward}/>"Hurry ×{clock.hurried_pace}"
    </button>
    <About/>
  </div>
}
