// The clock that drives the courtyard, and the keeper's ways to stop it and hurry it.
import ./dispute
import ./session

// A longer gap between frames, as when the tab was hidden, counts as this many seconds.
const longest_frame = 0.1

pub const hurried_pace = 4

pub var is_paused = false
pub var is_hurried = false

pub fn pause() { @is_paused = true }
pub fn resume() { @is_paused = false }

pub fn toggle_pause() {
  if dispute.may_change() { @is_paused = not @is_paused }
}

pub fn toggle_hurry() { @is_hurried = not @is_hurried }

task keep_time {
  run while not @is_paused

  var last_frame = await Window.next_frame()
  loop {
    now = await Window.next_frame()
    seconds = min((now - last_frame) / 1000.0, longest_frame)
    last_frame = now
    pace = if @is_hurried { hurried_pace } else { 1 }
    for _ in 0..pace { session.advance(seconds) }
  }
}
