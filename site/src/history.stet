// Which of the keeper's changes a courtyard has. A browser has no lock on storage, so a tab can
// save over a change that it hasn't heard of. This is how the tab that made it finds out.
import json { Json }

// `latest` has the number of each tab's latest change. Running isn't a change. An earlier page
// keeps no history, so each of its saves begins a new one, whose `origin` is that save's hash.
pub data History { origin: u32 = 0, latest: Map<Text, Size> = Map() }
pub History is Json

pub fn History.latest_of(self, tab_id: Str) -> Size { @latest.get(tab_id) else 0 }

// Whether this has every change that the other has, and more.
pub fn History.is_ahead_of(self, other: History) -> Bool {
  claim result
    == (@origin == other.origin
      and (every tab_id: Text { @latest_of(tab_id) >= other.latest_of(tab_id) })
      and any tab_id: Text { @latest_of(tab_id) > other.latest_of(tab_id) })

  @origin == other.origin
    and other.latest.all((tab_id, number) => @latest_of(tab_id) >= number)
    and @latest.any((tab_id, number) => number > other.latest_of(tab_id))
}

// Whether a change that this tab made is in `mine`, and not in `theirs`.
pub fn is_undone(tab_id: Str, mine: History, theirs: History) -> Bool {
  mine.latest_of(tab_id) > theirs.latest_of(tab_id)
}
