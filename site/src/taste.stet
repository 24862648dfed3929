// What a larva would like her case to look like.
import json { Json }
import random { Rng }
import ./case { Case, Tile, girth }
import ./piece { Material, Piece, longest_side, shortest_side }

pub type Pattern = bands | spiral | stripes | chevrons | tips
pub Pattern is Json

// Whether she prefers small pieces or large ones. The page and `Liking` call this her size, but
// "grain", "fine" and "bold" are in every save, so they stay.
pub type Grain = fine | bold
pub Grain is Json

pub data Taste { ground: Material, accent: Material, pattern: Pattern, grain: Grain }
  where ground != accent

pub Taste is Json

fn is_accented(pattern: Pattern, around: Int, along: Int) -> Bool {
  match pattern {
    :bands => along % 24 >= 12
    :spiral => (around + along) % girth < 18
    :stripes => around % (girth / 2) < girth / 4
    :chevrons => (along + (around - girth / 2).abs()) % 30 < 13
    :tips => along < 36 or along >= 66
  }
}

// The material that she wants for a spot on her case.
pub fn Taste.wants(self, around: Int, along: Int) -> Material {
  if is_accented(@pattern, around % girth, along) { @accent } else { @ground }
}

// A tile is judged by the spot under its middle.
pub fn Taste.likes(self, tile: Tile) -> Bool {
  tile.piece.material == @wants(tile.around + tile.width() / 2, tile.along + tile.length() / 2)
}

const least_area = shortest_side * shortest_side
const most_area = longest_side * longest_side
pub const worst_size_error = most_area - least_area

// How far a piece's area is from the one that she likes best.
pub fn Taste.size_error(self, piece: Piece) -> Int {
  area = piece.width * piece.length
  if @grain == :fine { area - least_area } else { most_area - area }
}

// The percentage of a case's pieces that are what she wanted there, rounded down.
pub fn Taste.percent_met(self, case: Case) -> Int? {
  if case.tiles.is_empty() { return none }
  case.tiles.count(tile => @likes(tile)) * 100 / case.tiles.size
}

pub spec fn differences(a: Taste, b: Taste) -> Int {
  Int(a.ground != b.ground)
    + Int(a.accent != b.accent)
    + Int(a.pattern != b.pattern)
    + Int(a.grain != b.grain)
}

// The page shows these names. `size` is a Taste's `grain`.
pub table Liking | label: Str {
  ground         | "Ground"
  accent         | "Accent"
  pattern        | "Pattern"
  size           | "Size"
}

pub fn Taste.shares(self, other: Taste, liking: Liking) -> Bool {
  match liking {
    :ground => @ground == other.ground
    :accent => @accent == other.accent
    :pattern => @pattern == other.pattern
    :size => @grain == other.grain
  }
}

pub fn Taste.changes_from(self, other: Taste) -> List<Liking> {
  claim result.size == differences(self, other)

  Liking.all.filter(liking => not @shares(other, liking))
}

// Draws a new value for one liking, for an egg or a commission. It may come out unchanged.
pub fn Taste.varied(self, edit rng: Rng) -> Taste {
  claim differences(self, result) <= 1

  material = Material.all[rng.below(Material.all.size)]
  is_new = material != @ground and material != @accent
  match rng.below(7) {
    0 | 1 if is_new => Taste { ..self, ground: material }
    2 | 3 if is_new => Taste { ..self, accent: material }
    4 => Taste { ..self, grain: if @grain == :fine { :bold } else { :fine } }
    else => Taste { ..self, pattern: Pattern.all[rng.below(Pattern.all.size)] }
  }
}
