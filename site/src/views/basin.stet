// The basin, seen from above.
import ../art/insects { Adult, Grub, neck }
import ../art/scenery { Floor, Layer, Surface, Wall, extent }
import ../art/stones { Stone }
import ../art/tube { Tube }
import ../case { Case }
import ../clock
import ../current { Loose }
import ../flights
import ../hand
import ../larva { Larva, body_length, reach }
import ../point { Point }
import ../session

// It has no context menu, since a finger that's held down to pour would open one. Nor does a tap
// end in a click, which would answer any question that the tap had just brought up under it.
pub view Basin() {
  <div
    class="basin"
    class.paused={clock.is_paused}
    role="img"
    aria-label="The basin"
    on.pointerdown={if event.button == 0 { hand.press(event.id, place_of(event)) }}
    on.pointermove={hand.move(event.id, place_of(event))}
    on.pointerup={hand.release(event.id)}
    on.pointercancel={hand.release(event.id)}
    on.contextmenu.prevent={}
    on.touchend.prevent={}
  >
    <Floor/>
    <Layer class="loose">
      for loose in session.courtyard.hoard.basin key loose.piece.id { <LoosePiece loose={loose}/> }
    </Layer>
    <Layer class="larvae">
      for seat, larva in session.courtyard.larvae key (seat, larva.jeweler.name) {
        <Crawler larva={larva} case={session.courtyard.hoard.cases[seat]}/>
      }
      <Watched larva={session.courtyard.larvae[session.watched]}/>
    </Layer>
    <Surface/>
    <Layer>
      for splash in hand.splashes {
        <circle class="splash" cx={splash.position.x} cy={splash.position.y} r="30"/>
      }
    </Layer>
    <Wall/>
    <Layer>
      for seat, adult in flights.flying key seat {
        <g transform={placement(adult.mouth, -115.0)}><g class="flight"><Adult/></g></g>
      }
    </Layer>
  </div>
}

fn place_of(event: PointerEvent) -> Point {
  Point { x: event.x - event.width / 2.0, y: event.y - event.height / 2.0 }
    * (extent * 2.0 / max(event.width, 1.0))
}

fn placement(position: Point, degrees: F64) -> Text {
  "translate({position.x.to_fixed(1)} {position.y.to_fixed(1)}) rotate({degrees.to_fixed(1)})"
}

view LoosePiece(loose: Loose) {
  live size = "scale({F64(loose.piece.length) / 2.0} {F64(loose.piece.width) / 2.0})"

  <Stone piece={loose.piece} transform="{placement(loose.position, loose.spin)} {@size}"/>
}

view Crawler(larva: Larva, case: Case) {
  <g class="larva" transform={placement(larva.mouth, larva.heading.to_degrees())}>
    <g transform="translate({-neck})">
      <path class="shadow" d="M-4 0H{min(8 - case.length(), -12)}"/>
      <Grub length={body_length(case)} activity={larva.activity} is_still={clock.is_paused}/>
      <Tube case={case}/>
    </g>
  </g>
}

// The ring shows how far she can reach. Her name goes ahead of her, unless the wall is in the way.
view Watched(larva: Larva) {
  live ahead = Point { x: larva.heading.cos() * 46.0, y: larva.heading.sin() * 33.0 }
  live name_at = (larva.mouth + @ahead).within(172.0)

  <g class="watched">
    <circle cx={larva.mouth.x} cy={larva.mouth.y} r={reach}/>
    <text x={@name_at.x} y={@name_at.y + 4.0}>{larva.jeweler.name}</text>
  </g>
}
