import ./helpers/samples { case_of, tile }

test "tiles may touch but not overlap" {
  case = case_of([tile(0, 10, 0)])
  expect case.has_room_for(tile(1, 15, 0)) and not case.has_room_for(tile(1, 14, 0))
  expect case.has_room_for(tile(1, 5, 0)) and not case.has_room_for(tile(1, 6, 0))
  expect case.has_room_for(tile(1, 10, 8)) and not case.has_room_for(tile(1, 10, 7))
}

test "a tile that crosses the slit covers the start too" {
  case = case_of([tile(0, girth - 2, 0)])
  expect case.has_room_for(tile(1, 3, 0)) and not case.has_room_for(tile(1, 2, 0))
}

test "turning a piece swaps its sides" {
  case = case_of([Tile { ..tile(0, 0, 0), is_turned: true }])
  expect case.length() == 5
  expect case.has_room_for(tile(1, 8, 0)) and not case.has_room_for(tile(1, 7, 0))
}

test "nothing is set behind the newest piece" {
  expect not case_of([tile(0, 0, 3)]).has_room_for(tile(1, 20, 2))
}

test "trimming takes the oldest tiles, and stops once the case is short enough" {
  var case = case_of([tile(7, 0, 0), tile(3, 5, 2), tile(9, 0, 8), tile(1, 0, 16)])
  expect case.trim(24).is_empty()
  expect case.trim(16).map(cut => cut.piece.id) == [7, 3]
  expect (case.tail(), case.front(), case.length()) == (8, 24, 16)
}

test "an empty case has nothing to trim" {
  var case = Case()
  expect case.trim(0).is_empty() and case.length() == 0
}

test "a saved case is refused if its pieces overlap, or an older one is further forward" {
  case = case_of([tile(0, 0, 1), tile(1, 5, 2)])
  saved = json.encode(case)
  expect json.try_decode<Case>(saved) == case
  expect json.try_decode<Case>(saved.replace(`"around":5`, `"around":4`)) is none
  expect json.try_decode<Case>(saved.replace(`"along":2`, `"along":0`)) is none
}
