// Asks which courtyard to keep, when another tab has saved and this one has cases that it couldn't.
import widgets/dialog
import ../courtyard { Courtyard }
import ../session

pub view Dispute() {
  if session.question != :closed and session.rival is some(rival) {
    <dialog.AlertDialog aria-labelledby="dispute-title" on.close={session.close_question()}>
      <div class="dispute stack">
        <h2 id="dispute-title">"Which courtyard do you want to keep?"</h2>
        <p>
          "This tab has cases that it couldn’t save, and another tab has saved since. "
          "The one that you don’t keep will be gone for good."
        </p>
        <dl class="stats">
          <Side name="This tab" courtyard={session.courtyard}/>
          <Side name="The other tab" courtyard={rival}/>
        </dl>
        if session.question == :had_no_room {
          <p class="alert danger" role="alert">
            "There’s still no room to save this one. Its cases stay here while this tab is open."
          </p>
        }
        <div class="row">
          // It can appear at any moment, so a stray key mustn't answer it.
          <button autofocus on.click={session.close_question()}>"Decide later"</button>
          <button class="end" on.click={session.take_the_other()}>"Take the other"</button>
          <button class="primary" on.click={session.keep_this_one()}>"Keep this one"</button>
        </div>
      </div>
    </dialog.AlertDialog>
  }
}

view Side(name: Str, courtyard: Courtyard) {
  <div><dt>{name}</dt><dd>{courtyard.hoard.necklace.size.with_noun("case", "cases")}</dd></div>
}
