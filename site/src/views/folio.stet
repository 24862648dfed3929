// A dialog on paper, with a title and a way to close it.
import icons { Icon }
import widgets/dialog
import ./unsaved { UnsavedNotice }

pub view Folio(title: Str, on.close, children: view()) {
  <dialog.Dialog class="folio light" aria-label={title} on.close={on.close()}>
    <div class="stack">
      <header>
        <h2>{title}</h2>
        <button class="ghost icon" aria-label="Close {title}" autofocus on.click={on.close()}>
          <Icon name={icons.x}/>
        </button>
      </header>
      <UnsavedNotice/>
      children()
    </div>
  </dialog.Dialog>
}
