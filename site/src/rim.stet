// Finds the gaps in the ragged front edge of a case.
import ./case { Around, Case, girth }
import ./piece { shortest_side }

// A stretch of the rim that's clear from `floor` forward.
pub data Gap { start: Around, width: Int where 0 <= it <= girth, floor: Size, rise: Size = 0 }

// The gaps that are wide enough for some piece, deepest first. Setting a piece closes whatever lies
// deeper, so this only gives those whose `rise` above the deepest is at most `leeway`.
pub fn gaps(case: Case, leeway: Size) -> List<Gap> {
  edge = outline(case)
  var found = List<Gap>()
  for floor in case.lined_to()..=case.front() {
    rise = floor - (found.first()?.floor else floor)
    if rise > leeway { break }
    for (start, width) in clear_stretches(edge, floor) {
      is_known = found.any(gap => gap.start == start and gap.width == width)
      if width >= shortest_side and not is_known { found.push(Gap { start, width, floor, rise }) }
    }
  }

  found
}

// How far forward the case reaches, at each place round it.
fn outline(case: Case) -> [Int; girth] {
  var edge = [0; girth]
  for tile in case.tiles {
    for step in 0..tile.width() {
      around = (tile.around + step) % girth
      edge[around] = max(edge[around], tile.front())
    }
  }

  edge
}

// The start and the width of each stretch where the edge doesn't pass `floor`.
fn clear_stretches(edge: [Int; girth], floor: Int) -> List<(Int, Int)> {
  if edge.all(height => height <= floor) { return [(0, girth)] }

  var stretches = List<(Int, Int)>()
  for start in 0..girth {
    if edge[start] > floor or edge[(start + girth - 1) % girth] <= floor { continue }
    var width = 1
    while edge[(start + width) % girth] <= floor { width += 1 }
    stretches.push((start, width))
  }

  stretches
}
