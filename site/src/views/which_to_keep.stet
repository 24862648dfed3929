// Asks which courtyard to keep, when another tab has saved and this one has cases that it couldn't.
import browser
import widgets/dialog
import ../courtyard { Courtyard }
import ../dispute
import ../presses
import ../session

pub view WhichToKeep() {
  if dispute.question != :closed and dispute.rival is some(rival) {
    <dialog.AlertDialog aria-labelledby="dispute-title" on.close={dispute.close_question()}>
      <div class="dispute stack">
        <h2 id="dispute-title">"Which courtyard do you want to keep?"</h2>
        <p>
          "This tab has cases that it couldn’t save, and another tab has saved since. "
          "The one that you don’t keep will be gone for good."
        </p>
        <dl class="stats">
          <Side name="This tab" courtyard={session.courtyard}/>
          <Side name="The other tab" courtyard={rival.courtyard}/>
        </dl>
        if dispute.question == :had_no_room {
          <p class="alert danger" role="alert">
            "There’s still no room to save this one. Its cases stay here while this tab is open."
          </p>
        }
        <Answers/>
      </div>
    </dialog.AlertDialog>
  }
}

// The question can appear at any moment, so neither a stray key nor a press that was meant for the
// water may answer it. The answers wait until it has been in sight for a second with nothing down.
view Answers() {
  var is_ready = false
  var is_in_sight = Window.is_visible()

  live pressing = presses.watch()

  task listen {
    document.on_visibilitychange(_ => @is_in_sight = Window.is_visible())
  }

  task wait_for_calm {
    run while @is_in_sight and not @pressing.is_any_down
    restart on presses.count

    // A busy page may draw the question late, or hear of a press late. A frame comes after both.
    _ = await Window.next_frame()
    await sleep(1s)
    _ = await Window.next_frame()
    @is_ready = true
  }

  <div class="row">
    <button autofocus on.click={dispute.close_question()}>"Decide later"</button>
    <button class="end" disabled={not @is_ready} on.click={dispute.take_the_other()}>
      "Take the other"
    </button>
    <button class="primary" disabled={not @is_ready} on.click={dispute.keep_this_one()}>
      "Keep this one"
    </button>
  </div>
}

view Side(name: Str, courtyard: Courtyard) {
  <div><dt>{name}</dt><dd>{courtyard.hoard.necklace.size.with_noun("case", "cases")}</dd></div>
}
