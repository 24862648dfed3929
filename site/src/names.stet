import ./larva { Jeweler }

const names: List<Text> = """
  Ondine Mirel Saffi Juno Tansy Isolde Wren Zaida Perla Nixie Alba Fenna Odile Sabra Liora Teal
  Marisol Iris Yara Cleo Delphine Noor Esme Thalia Bryony Vesper Luz Calla Hazel Rilla Amaya Sorrel
  Gilda Nerys Opal Farah Willa Kezia Dara Ursa
  """.words()
  .map(word => Text(word))

// The name of the larva that hatched after this many others. No two get the same.
pub fn nth(number: Size) -> Text {
  name = names[number % names.size]
  round = number / names.size + 1
  if round == 1 { name } else { "{name} {round}" }
}

// The name for the next to hatch. Counting isn't enough, since a tab that runs an earlier page
// drops the makers of unpicked cases when it saves.
pub fn unused(hatched: [Jeweler]) -> Text {
  claim every jeweler in hatched { jeweler.name != result and jeweler.mother != result }

  var number = hatched.size
  loop {
    name = nth(number)
    if not hatched.any(jeweler => jeweler.name == name or jeweler.mother == name) { return name }
    number += 1
  }
}

// Names can repeat after a rollback, and so can all else that's known of a larva. This gives each
// of some descriptions a number, so that no two rows of a list have the same key.
pub fn told_apart(descriptions: [Text]) -> List<(Text, Size)> {
  claim result.map(key => key.0) == descriptions
  claim every later in 0..result.size {
    every earlier in 0..later { result[earlier] != result[later] }
  }

  var keys = List<(Text, Size)>(), seen = Map<Text, Size>()
  for description in descriptions {
    invariant every key in keys { key.1 < (seen.get(key.0) else 0) }

    number = seen.get(description) else 0
    keys.push((description, number))
    seen[description] = number + 1
  }

  keys
}

expect told_apart(["a", "b", "a"]) == [("a", 0), ("b", 0), ("a", 1)]
expect [nth(0), nth(39), nth(40)] == ["Ondine", "Ursa", "Ondine 2"]
expect Set.of(names).size == names.size
