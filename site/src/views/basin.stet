// The basin, seen from above.
import ../art/insects { Grub, neck }
import ../art/scenery { Floor, Layer, Surface, Wall }
import ../art/stones { Stone }
import ../art/tube { Tube }
import ../case { Case }
import ../current { Loose }
import ../larva { Larva, body_length }
import ../point { Point }
import ../session

pub view Basin() {
  <div class="basin" role="img" aria-label="The basin">
    <Floor/>
    <Layer class="loose">
      for loose in session.courtyard.hoard.basin key loose.piece.id { <LoosePiece loose={loose}/> }
    </Layer>
    <Layer class="larvae">
      for seat, larva in session.courtyard.larvae key larva.jeweler.name {
        <Crawler larva={larva} case={session.courtyard.hoard.cases[seat]}/>
      }
    </Layer>
    <Surface/>
    <Wall/>
  </div>
}

fn placement(position: Point, degrees: F64) -> Text {
  "translate({position.x.to_fixed(1)} {position.y.to_fixed(1)}) rotate({degrees.to_fixed(1)})"
}

view LoosePiece(loose: Loose) {
  live size = "scale({F64(loose.piece.length) / 2.0} {F64(loose.piece.width) / 2.0})"

  <Stone piece={loose.piece} transform="{placement(loose.position, loose.spin)} {@size}"/>
}

view Crawler(larva: Larva, case: Case) {
  <g
    class="larva"
    class.walking={larva.activity is :fetching(_)}
    transform={placement(larva.mouth, larva.heading.to_degrees())}
  >
    <g transform="translate({-neck})">
      <path class="shadow" d="M-4 0H{min(8 - case.length(), -12)}"/>
      <Grub length={body_length(case)}/>
      <Tube case={case}/>
    </g>
  </g>
}
