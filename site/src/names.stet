import ./larva { Jeweler }

const names: List<Text> = """
  Ondine Mirel Saffi Juno Tansy Isolde Wren Zaida Perla Nixie Alba Fenna Odile Sabra Liora Teal
  Marisol Iris Yara Cleo Delphine Noor Esme Thalia Bryony Vesper Luz Calla Hazel Rilla Amaya Sorrel
  Gilda Nerys Opal Farah Willa Kezia Dara Ursa
  """.words()
  .map(word => Text(word))

// The name of the larva that hatched after this many others. No two get the same.
pub fn nth(number: Size) -> Text {
  name = names[number % names.size]
  round = number / names.size + 1
  if round == 1 { name } else { "{name} {round}" }
}

// The name for the next to hatch. Counting isn't enough, since a tab that runs an earlier page
// drops the makers of unpicked cases when it saves.
pub fn unused(hatched: [Jeweler]) -> Text {
  claim every jeweler in hatched { jeweler.name != result and jeweler.mother != result }

  var number = hatched.size
  loop {
    name = nth(number)
    if not hatched.any(jeweler => jeweler.name == name or jeweler.mother == name) { return name }
    number += 1
  }
}

expect [nth(0), nth(39), nth(40)] == ["Ondine", "Ursa", "Ondine 2"]
expect Set.of(names).size == names.size
