import ./case { Tile }
import ./helpers/samples { case_of, tile }
import ./piece { Piece }

test "an empty case is one gap all the way round" {
  expect gaps(Case(), 5) == [Gap { start: 0, width: girth, floor: 0 }]
}

test "a gap can cross the slit, and a crack that's too narrow for any piece isn't one" {
  case = case_of([tile(0, 4, 0), tile(1, 12, 0), tile(2, 21, 0)])
  expect gaps(case, 0)
    == [Gap { start: 17, width: 4, floor: 0 }, Gap { start: 26, width: 22, floor: 0 }]
}

test "more leeway brings in shallower gaps, and in the end the whole rim" {
  case = case_of([tile(0, 0, 0), tile(1, 5, 2)])
  deepest = Gap { start: 10, width: 34, floor: 2 }
  next = Gap { start: 10, width: 39, floor: 8, rise: 6 }
  expect gaps(case, 5) == [deepest]
  expect gaps(case, 6) == [deepest, next]
  expect gaps(case, 8) == [deepest, next, Gap { start: 0, width: girth, floor: 10, rise: 8 }]
}

// Sets each piece as far back as there's room for it.
fn stacked(pieces: [(Piece, Around)]) -> Case {
  var case = Case()
  for (piece, around) in pieces {
    var next = Tile { piece, around, along: case.lined_to() }
    while not case.has_room_for(next) { next.along += 1 }
    case.add(next)
  }

  case
}

// This doesn't use `outline`, so that a slip there isn't in the test too.
fn is_clear(case: Case, around: Int, floor: Int) -> Bool {
  case.tiles.all(
    set => set.front() <= floor or (around - set.around).floor_mod(girth) >= set.width()
  )
}

test "on any rim the gaps are clear from end to end, and leave out no room" (
  pieces: List<(Piece, Around)>,
  slack: u8,
) {
  case = stacked(pieces)
  leeway = Int(slack) % 12
  found = gaps(case, leeway)
  deepest = found.first()?.floor else panic("a rim always has a gap")
  for gap in found {
    expect gap.floor >= case.lined_to() and gap.rise == gap.floor - deepest and gap.rise <= leeway
    for step in 0..gap.width { expect is_clear(case, gap.start + step, gap.floor) }
    if gap.width < girth {
      expect gap.width >= shortest_side and not is_clear(case, gap.start - 1, gap.floor)
      expect not is_clear(case, gap.start + gap.width, gap.floor)
    }
  }

  for floor in case.lined_to()..=deepest + leeway {
    for around in 0..girth {
      if List
          .filled_by(shortest_side, step => around + step)
          .all(spot => is_clear(case, spot, floor)) {
        expect found.any(
          gap => gap.floor <= floor and (around - gap.start).floor_mod(girth) < gap.width
        )
      }
    }
  }
}
