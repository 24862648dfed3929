// Which of the keeper's changes a courtyard has. A browser has no lock on storage, so a window can
// save over a change that it hasn't heard of. This is how the window that made it finds out.
import fnv
import json { Json }
import ./courtyard { Courtyard, Save }

// `latest` has the number of each window's latest change. Running isn't a change. An earlier page
// keeps no history, so each of its saves begins a new one, whose `origin` is that save's hash.
pub data History { origin: u32 = 0, latest: Map<Text, Size> = Map() }
pub History is Json

// What's stored. One that an earlier page wrote has no history.
pub data Snapshot { courtyard: Courtyard, history: History? }

pub Snapshot is StandIn {
  fn stand_in(self) -> Save { Save { ..@courtyard.stand_in(), history: @history } }

  fn from_stand_in(take save: Save) -> Snapshot? {
    // It's accepted just when its courtyard is, and that's what it holds.
    spec read = Courtyard.from_stand_in(Save { ..old save, history: none })
    claim identical(result?.courtyard, read)

    history = save.history.take()
    Snapshot { courtyard: try Courtyard.from_stand_in(save), history }
  }
}

// Every window that reads the same `text` gets the same answer.
pub fn Snapshot.history_from(self, text: Str) -> History {
  @history else History { origin: fnv.hash_32(text.bytes) }
}

pub fn History.latest_of(self, window: Str) -> Size { @latest.get(window) else 0 }

// Whether this has every change that the other has, and more.
pub fn History.is_ahead_of(self, other: History) -> Bool {
  claim result
    == (@origin == other.origin
      and (every window: Text { @latest_of(window) >= other.latest_of(window) })
      and any window: Text { @latest_of(window) > other.latest_of(window) })

  @origin == other.origin
    and other.latest.all((window, number) => @latest_of(window) >= number)
    and @latest.any((window, number) => number > other.latest_of(window))
}

// Whether a change that this window made is in `mine`, and not in `theirs`.
pub fn is_undone(window: Str, mine: History, theirs: History) -> Bool {
  mine.latest_of(window) > theirs.latest_of(window)
}
