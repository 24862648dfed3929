// What a tab saves: its courtyard, and which of the keeper's changes that has.
import fnv
import format { Flat }
import json { Json }
import ./courtyard { Courtyard, Save }
import ./history { History }

pub const save_key = "courtyard"

// An earlier page keeps no history, so its save decodes with an empty one. See `history_from`.
pub data Snapshot { courtyard: Courtyard, history: History, is_from_earlier_page: Bool = false }

// The history is stored as one more of the courtyard's fields, which an earlier page skips.
pub data Stored { courtyard: Flat<Save>, history: History? = none }
pub Stored is Json

pub Snapshot is StandIn {
  fn stand_in(self) -> Stored {
    history = if @is_from_earlier_page { none } else { @history }
    Stored { courtyard: Flat(@courtyard.stand_in()), history }
  }

  fn from_stand_in(take stored: Stored) -> Snapshot? {
    // It's accepted just when its courtyard is, and that's what it holds.
    spec read = Courtyard.from_stand_in(old stored.courtyard.value)
    claim identical(result?.courtyard, read)

    Stored { courtyard, history } = take stored
    Snapshot {
      courtyard: try Courtyard.from_stand_in(courtyard.value),
      is_from_earlier_page: history is none,
      history: history else History {},
    }
  }
}

// The history of a snapshot that was decoded from `text`. Each save by an earlier page begins a new
// one, and every tab that reads the same text gets the same answer.
pub fn Snapshot.history_from(self, text: Str) -> History {
  if @is_from_earlier_page { History { origin: fnv.hash_32(text.bytes) } } else { @history }
}
