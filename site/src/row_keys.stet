// Keys for the rows of a list. Names can repeat after a rollback, and so can all else that's known
// of a larva, but no two rows may have the same key.
import json { Json }

// A row's key doesn't depend on its place, unless another row is just like it.
pub fn for_rows<T: Json>(rows: [T]) -> List<Text> {
  told_apart(rows.map(row => json.encode(row))).map(((text, number)) => "{text} {number}")
}

// Numbers each of the descriptions that are alike.
fn told_apart(descriptions: [Text]) -> List<(Text, Size)> {
  claim result.map(key => key.0) == descriptions
  claim every later in 0..result.size {
    every earlier in 0..later { result[earlier] != result[later] }
  }

  var keys = List<(Text, Size)>(), seen = Map<Text, Size>()
  for description in descriptions {
    invariant every key in keys { key.1 < (seen.get(key.0) else 0) }

    number = seen.get(description) else 0
    keys.push((description, number))
    seen[description] = number + 1
  }

  keys
}

expect told_apart(["a", "b", "a"]) == [("a", 0), ("b", 0), ("a", 1)]
expect for_rows([1, 2, 1]) == ["1 0", "2 0", "1 1"]
