import random
import ./helpers/samples { banded, case_of, tile }

// One letter for every fourth spot from the tail to the rim: # for the accent, and . for the
// ground.
fn line_along(pattern: Pattern, around: Int) -> Text {
  taste = Taste { ..banded, pattern }
  var line = ""
  for along in 0..80 by 4 {
    line.add(if taste.wants(around, along) == :gold { "#" } else { "." })
  }

  line
}

test "each pattern puts the accent where its name says" {
  expect line_along(:bands, 0) == "...###...###...###.."
  expect line_along(:bands, 30) == "...###...###...###.."
  expect line_along(:stripes, 5) == "####################"
  expect line_along(:stripes, 15) == "...................."
  expect line_along(:spiral, 0) == "#####......#####...."
  expect line_along(:spiral, 8) == "###......#####......"
  expect line_along(:chevrons, 22) == "####....###....####."
  expect line_along(:chevrons, 14) == "##....###....####..."
  expect line_along(:chevrons, 30) == "##....###....####..."
  expect line_along(:tips, 0) == "#########........###"
}

test "a case is scored by the middles of its tiles, and rounded down" {
  case = case_of([
    tile(0, 0, 0, material: :lapis),
    tile(1, 5, 0, material: :gold),
    tile(2, 0, 8, material: :gold),
  ])
  expect banded.percent_met(case) == 66
  expect banded.percent_met(Case()) is none
}

test "over many generations a line comes to like every material and pattern" {
  var rng = random.new(1), taste = banded
  var grounds = Set<Material>(), patterns = Set<Pattern>()
  for _ in 0..300 {
    taste = taste.varied(edit rng)
    grounds.add(taste.ground)
    patterns.add(taste.pattern)
  }

  expect grounds.size == Material.all.size and patterns.size == Pattern.all.size
}
