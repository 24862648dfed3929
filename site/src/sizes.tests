// What a taste for small or large pieces does to whole cases.
import math { tau }
import random { Rng }
import ./current { Loose }
import ./helpers/courtyards { courtyard_of, hoard_of }
import ./helpers/keeper { step, tended, top_up }
import ./helpers/samples { banded }
import ./hoard { Hoard, Jewel }
import ./larva { Jeweler, Larva }
import ./names
import ./piece { Material, Piece }
import ./point { Point }
import ./taste { Pattern, Taste }

// Returns the case that she leaves, while the other four are kept busy with shell and grit.
fn raise_hatchling(taste: Taste, hoard: Hoard, edit rng: Rng) -> Jewel {
  others = Taste { ..banded, ground: :shell, accent: :grit }
  var courtyard = courtyard_of(hoard, List.filled_by(5, seat => Larva {
    jeweler: Jeweler { name: names.nth(seat), taste: if seat == 0 { taste } else { others } },
    mouth: Point.polar(100.0, F64(seat)),
  }))

  for _ in 0..600 {
    top_up(edit courtyard, [:shell, :grit], edit rng)
    for _ in 0..10 { _ = courtyard.advance(step, edit rng) }
    hers = courtyard.hoard.necklace.first_where(jewel => jewel.maker.name == names.nth(0))
    if hers is some(jewel) { return jewel }
  }

  panic("she hasn't flown after ten minutes")
}

// Each is built from 100 freshly scattered pieces of each of her two favorites.
fn ten_cases(taste: Taste) -> List<Jewel> {
  List.filled_by(10, seed => {
    var rng = random.new(seed), hoard = Hoard()
    for material in [taste.ground, taste.accent] {
      for _ in 0..100 {
        hoard.scatter(material, Point.polar(120.0, rng.float() * tau), edit rng)
      }
    }

    raise_hatchling(taste, hoard, edit rng)
  })
}

fn average_area(jewels: [Jewel]) -> F64 {
  pieces = jewels.flat_map(jewel => jewel.case.tiles.map(tile => tile.piece))
  F64(pieces.sum(piece => piece.width * piece.length)) / F64(pieces.size)
}

fn check_that_size_shows(taste: Taste) {
  small = ten_cases(Taste { ..taste, grain: :fine })
  large = ten_cases(Taste { ..taste, grain: :bold })
  expect average_area(large) / average_area(small) >= 1.4
  for jewels in [small, large] {
    percents = jewels.filter_map(jewel => jewel.maker.taste.percent_met(jewel.case))
    expect percents.sum() >= 90 * jewels.size
  }
}

test "with plenty of lapis and gold, a taste for large pieces makes them 40% larger" {
  set_time_limit(120s)
  check_that_size_shows(banded)
}

test "size shows in every pattern and material, though beads come in fewer sizes" {
  set_time_limit(120s)
  index = each(0..Material.all.size)
  check_that_size_shows(Taste {
    ground: Material.all[index],
    accent: Material.all[(index + 1) % Material.all.size],
    pattern: Pattern.all[index % Pattern.all.size],
    grain: :fine,
  })
}

test "a larva who likes small pieces makes do with large ones, and keeps to her colors" {
  var rng = random.new(each(0..3))
  basin = List.filled_by(
    200,
    id => Loose.dropped(
      Piece { id, material: if id < 100 { :lapis } else { :gold }, width: 7, length: 7 + id % 3 },
      Point.polar(120.0, rng.float() * tau),
    ),
  )
  hoard = hoard_of(basin: basin)
  jewel = raise_hatchling(Taste { ..banded, grain: :fine }, hoard, edit rng)
  expect (jewel.maker.taste.percent_met(jewel.case) else 0) >= 90
}

// The same eight basins gave 208 cases when no larva walked any further for a size.
test "walking for the right size costs a well-stocked basin at most a quarter of its cases" {
  set_time_limit(120s)
  counts =
    List.filled_by(8, seed => tended(Material.all, seconds: 1200, seed: seed).hoard.necklace.size)
  expect counts.sum() >= 208 * 3 / 4
}
