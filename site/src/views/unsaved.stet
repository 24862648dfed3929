// Says that the latest save failed. It takes room of its own, so that it covers nothing. A dialog
// hides the page's, and draws another.
import ../session

pub view UnsavedNotice() {
  if session.is_unsaved {
    <p class="unsaved" role="alert">"Your changes couldn't be saved on this device."</p>
  }
}
