// The things that are scattered into the basin.
import json { Json }
import random { Rng }

// The materials run from the lightest to the heaviest.
pub table Material | label: Str | one: Str           | is_round: Bool {
  shell            | "Shell"    | "a chip of shell"  | false
  grit             | "Grit"     | "a grain of grit"  | false
  coral            | "Coral"    | "a coral bead"     | true
  pearl            | "Pearl"    | "a seed pearl"     | true
  glass            | "Glass"    | "a shard of glass" | false
  amethyst         | "Amethyst" | "an amethyst"      | false
  lapis            | "Lapis"    | "a lapis pebble"   | false
  gold             | "Gold"     | "a flake of gold"  | false
}

pub Material is Json

pub const shortest_side = 4
pub const longest_side = 9

pub type Side = Int where shortest_side <= it <= longest_side

// A piece takes up a rectangle of this size, whatever its outline.
pub data Piece { id: Size, material: Material, width: Side, length: Side }
pub Piece is Json

pub fn Piece.random(id: Size, material: Material, edit rng: Rng) -> Piece {
  width = shortest_side + rng.below(4)
  length = if material.is_round { width } else { width + rng.below(3) }
  Piece { id, material, width, length }
}

// The material counts for more than the size, so that the current gives each its own ring.
pub fn Piece.weight(self) -> Int { Int(@material) * 100 + @width * @length }
