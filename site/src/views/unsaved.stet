// Says that the latest save failed. It takes room of its own, so that it covers nothing. A dialog
// hides the page's, and draws another.
import ../saving

pub view UnsavedNotice() {
  if saving.has_failed {
    <p class="unsaved" role="alert">"Your changes couldn't be saved on this device."</p>
  }
}
