import json
import ./helpers/courtyards { with_three_cases }

test "a history is stored after the courtyard's own fields, and a save without one begins its own" {
  courtyard = with_three_cases()
  earlier = json.encode(courtyard)
  saved = earlier[..earlier.size - 1] + `,"history":{"origin":7,"latest":{"a":2}}}`
  read = json.decode<Snapshot>(saved)
  expect read.courtyard == courtyard and json.encode(read) == saved
  expect read.history_from(saved).origin == 7 and read.history_from(saved).latest_of("a") == 2

  begun = json.decode<Snapshot>(earlier).history_from(earlier)
  expect begun.origin == fnv.hash_32(earlier.bytes) and begun.latest.is_empty()
}
