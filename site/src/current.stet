// The current swirls round the basin, and sorts what it carries by weight. Heavy pieces work their
// way to the middle, as tea leaves do in a cup, and light ones are left near the wall.
import json { Json }
import ./piece { Piece }
import ./point { Point }

pub const basin_radius = 200.0

const floor_radius = basin_radius - 8.0
const speed = 48.0

// A piece that's in the basin. It settles after `afloat` more seconds.
pub data Loose { piece: Piece, position: Point, spin: F64 = 0.0, afloat: F64 = 0.0 }
pub Loose is Json

pub fn Loose.dropped(piece: Piece, position: Point) -> Loose {
  claim result.piece == piece and not result.is_settled()

  var loose = Loose { piece, position: position.within(floor_radius), spin: quirk(piece) * 360.0 }
  loose.lift()
  loose
}

// How far from the middle the current leaves a piece, in thousandths of the basin's radius.
pub fn ring(piece: Piece) -> Int { 935 - piece.weight() }

pub proof fn heavier_pieces_belong_nearer_the_middle(heavier: Piece, lighter: Piece) {
  claim (heavier.weight() > lighter.weight()) == (ring(heavier) < ring(lighter))
  claim if Int(heavier.material) > Int(lighter.material) { ring(heavier) < ring(lighter) }
  claim 0 < ring(heavier) < 1000
}

pub fn ring_radius(piece: Piece) -> F64 { F64(ring(piece)) * basin_radius / 1000.0 }

// A number from 0 to 1 that's a piece's own, so that no two ride the current quite alike.
fn quirk(piece: Piece) -> F64 { (F64(piece.id) * 0.618034).floor_mod(1.0) }

pub fn Loose.is_settled(self) -> Bool { @afloat <= 0.0 }

pub fn Loose.lift(edit self) { @afloat = 4.5 + quirk(@piece) * 4.0 }

pub fn Loose.drift(edit self, seconds: F64) {
  claim @piece == old @piece
  claim if old @is_settled() { identical(self, old self) }

  if @is_settled() { return }
  @afloat = max(@afloat - seconds, 0.0)
  travel = speed * min(@afloat / 2.5, 1.0) * seconds

  // Eddies throw a piece about at first, and die down in time for it to find its ring.
  eddy = max(@afloat - 3.5, 0.0) * 16.0 * (F64(@piece.id % 100) + @afloat).sin()
  radius = @position.length()
  pull = (ring_radius(@piece) + eddy - radius) * (1.0 - (-seconds).exp())
  angle = @position.angle() + travel / max(radius, 25.0)
  @position = Point.polar((radius + pull).clamp(4.0, floor_radius), angle)
  @spin = (@spin + travel * (quirk(@piece) - 0.5) * 8.0).floor_mod(360.0)
}

// This is for claims, which can't make a call that edits.
pub fn Loose.drifted(self, seconds: F64) -> Loose {
  var loose = copy self
  loose.drift(seconds)
  loose
}
