// Whether a finger, a pen or a mouse button is down, anywhere in the window.
import browser

// Whether each pointer that's down is a mouse, by its id.
var down = Map<Int, Bool>()

// How many there have been, since a quick one may be over before a task sees it.
pub var count = 0

fn press(event: browser.PointerEvent) {
  if @down.has(event.pointer_id) { return }
  @down[event.pointer_id] = event.pointer_type == "mouse"
  @count += 1
}

fn release(event: browser.PointerEvent) {
  if @down.has(event.pointer_id) { _ = @down.swap_remove(event.pointer_id) }
}

// These capture, so that no part of the page can keep a press to itself.
task listen {
  window.on_pointerdown(event => press(event), capture: true)
  window.on_pointerup(event => release(event), capture: true)
  window.on_pointercancel(event => release(event), capture: true)

  // A mouse button that's let go in another window, or in a menu, is never reported.
  window.on_blur(_ => @down.retain((_, is_mouse) => not is_mouse))
  window.on_pointermove(
    event => if event.buttons == 0 { release(event) } else { press(event) },
    capture: true,
  )
}

// Pointers are followed from the start, and touches only while the view that has this is on show.
pub helper watch() {
  // A finger that the browser has taken for scrolling is no longer a pointer, but it's still down.
  var is_touched = false

  pub live is_any_down = not @down.is_empty() or @is_touched

  fn note_touch(event: browser.TouchEvent) { @is_touched = not event.touches.is_empty() }

  task listen_for_touches {
    window.on_touchmove(event => note_touch(event), passive: true)
    window.on_touchend(event => note_touch(event))
    window.on_touchcancel(event => note_touch(event))
  }
}
