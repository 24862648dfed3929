// Which of the keeper's changes a courtyard has. A browser has no lock on storage, so a window can
// save over a change that it hasn't heard of. This is how the window that made it finds out.
import json { Json }

// `latest` has the number of each window's latest change. Running isn't a change. An earlier page
// keeps no history, so each of its saves begins a new one, whose `origin` is that save's hash.
pub data History { origin: u32 = 0, latest: Map<Text, Size> = Map() }
pub History is Json

pub fn History.latest_of(self, window: Str) -> Size { @latest.get(window) else 0 }

// Whether this has every change that the other has, and more.
pub fn History.is_ahead_of(self, other: History) -> Bool {
  claim result
    == (@origin == other.origin
      and (every window: Text { @latest_of(window) >= other.latest_of(window) })
      and any window: Text { @latest_of(window) > other.latest_of(window) })

  @origin == other.origin
    and other.latest.all((window, number) => @latest_of(window) >= number)
    and @latest.any((window, number) => number > other.latest_of(window))
}

// Whether a change that this window made is in `mine`, and not in `theirs`.
pub fn is_undone(window: Str, mine: History, theirs: History) -> Bool {
  mine.latest_of(window) > theirs.latest_of(window)
}
