// What it means for every piece to be in exactly one place, and a quick test of that for a hoard
// that's read back from storage.
import json { Json }
import ./case { Case, Tile }
import ./current { Loose }
import ./hoard { Jewel }

// Each of these counts the times that one piece appears.
pub spec fn in_basin(basin: [Loose], id: Size) -> Int { basin.count(loose => loose.piece.id == id) }
pub spec fn in_tiles(tiles: [Tile], id: Size) -> Int { tiles.count(tile => tile.piece.id == id) }
pub spec fn in_cases(cases: [Case], id: Size) -> Int { cases.sum(case => in_tiles(case.tiles, id)) }

pub spec fn on_necklace(necklace: [Jewel], id: Size) -> Int {
  necklace.sum(jewel => in_tiles(jewel.case.tiles, id))
}

// A hoard as it's saved, which nothing vouches for.
pub data Census { basin: List<Loose>, cases: List<Case>, necklace: List<Jewel> }
pub Census is Json

pub spec fn has_each_once(census: Census, count: Size) -> Bool {
  every id: Size {
    in_basin(census.basin, id) + in_cases(census.cases, id) + on_necklace(census.necklace, id)
      == Int(id < count)
  }
}

// How many pieces there are, or none if a number is skipped or appears twice.
pub fn Census.piece_count(self) -> Size? {
  // It accepts every census that's sound, and no other.
  claim every count: Size { (result == count) == has_each_once(self, count) }

  ids = @ids().sorted()
  prove every count: Size {
    if has_each_once(self, count) {
      ids.size == count and every index, id in ids { id == index }
    }
  } by {
    sorted_ids_count_up(ids, count)
  }

  for index, found in ids {
    if found != index { return none }
  }

  ids.size
}

fn Census.ids(self) -> List<Size> {
  claim every id: Size {
    result.count(other => other == id)
      == in_basin(@basin, id) + in_cases(@cases, id) + on_necklace(@necklace, id)
  }

  @basin.map(loose => loose.piece.id) + ids_in(@cases) + ids_in(@necklace.map(jewel => jewel.case))
}

fn ids_in(cases: [Case]) -> List<Size> {
  claim every id: Size { result.count(other => other == id) == in_cases(cases, id) }

  var ids = List<Size>()
  for index, case in cases {
    invariant every id: Size {
      ids.count(other => other == id) == in_cases(cases[..index], id)
    }

    ids += case.tiles.map(tile => tile.piece.id)
  }

  ids
}

proof fn sorted_ids_count_up(ids: [Size], count: Size) {
  require every later in 0..ids.size {
    every earlier in 0..later { ids[earlier] <= ids[later] }
  }

  require every id: Size { ids.count(other => other == id) == Int(id < count) }

  claim ids.size == count and every index, id in ids { id == index }

  if ids.last() is some(last) {
    prove last == count - 1
    sorted_ids_count_up(ids[..ids.size - 1], last)
  } else {
    prove ids.count(other => other == 0) == 0
  }
}
