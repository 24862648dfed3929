// Draws a case as a round tube, with its rim at the origin and its tail to the left.
import math { tau }
import ../case { Case, Tile, girth }
import ./stones { Stone }

const full_turn = F64(girth)
const quarter_turn = full_turn / 4.0

// How far the pieces at the tube's edges stand out from it.
const relief = 0.7

// Where a tile appears.
pub data Patch { left: F64, right: F64, top: F64, bottom: F64 }

// The tube is drawn wider toward the rim, where a bigger larva built it.
fn radius(along: F64) -> F64 { 6.0 + along * 0.034 }

// How far from the tube's axis a spot appears, if it's `offset` round from the side that we see.
fn height(offset: F64, along: F64) -> F64 {
  if offset.abs() >= quarter_turn { return (radius(along) + relief).copysign(offset) }
  radius(along) * (offset * tau / full_turn).sin()
}

// `facing` is the place round the tube that's turned toward us. A tile on the far side gives none.
pub fn project(tile: Tile, facing: F64) -> Patch? {
  start = (F64(tile.around) - facing + full_turn / 2.0).floor_mod(full_turn) - full_turn / 2.0
  end = start + F64(tile.width())
  if end <= -quarter_turn or start >= quarter_turn { return none }
  (left, right) = (F64(tile.along), F64(tile.front()))
  middle = (left + right) / 2.0
  Patch { left, right, top: height(start, middle), bottom: height(end, middle) }
}

// Stretches a stone over the patch.
pub fn Patch.transform(self) -> Text {
  (half_width, half_height) = ((@right - @left) / 2.0, (@bottom - @top) / 2.0)
  "translate({@left + half_width} {(@top + half_height).to_fixed(2)}) scale({half_width} {half_height.to_fixed(2)})"
}

// The tube is lit from above, and darkens where it curves away.
fn Patch.light(self) -> F64 {
  slope = ((@top + @bottom) / 2.0 + 1.5) / 10.0
  (1.0 - slope * slope * 0.5).round_to(2)
}

// The silk lining, which shows between the pieces.
fn lining(case: Case) -> Text {
  (back, front) = (F64(case.tail()) + 3.0, F64(case.lined_to()) + 3.0)
  (narrow, wide) = (radius(back).to_fixed(2), radius(front).to_fixed(2))
  "M{back} -{narrow}L{front} -{wide}V{wide}L{back} {narrow}Q{back - 3.0} 0 {back} -{narrow}Z"
}

// `children` are drawn over the case, in the same units as a Patch.
pub view Tube(case: Case, facing: F64 = full_turn / 2.0, children: view()) {
  <g class="tube" transform="translate({-case.front()})">
    if case.lined_to() > case.tail() { <path d={lining(case)} fill="#3a2a1b"/> }
    <g>
      for tile in case.tiles key tile.piece.id {
        patch = project(tile, facing) else continue
        <Stone piece={tile.piece} transform={patch.transform()} light={patch.light()}/>
      }
    </g>
    children()
  </g>
}
