// One larva under the glass, with the pieces that she's trying.
import ../art/insects { Grub }
import ../art/stones { Stone }
import ../art/tube { Tube, project }
import ../case { Tile, girth }
import ../clock
import ../larva { Seat, body_length }
import ../session
import ../trials { Trial }

pub view Closeup(seat: Seat) {
  live larva = session.courtyard.larvae[seat]
  live case = session.courtyard.hoard.cases[seat]
  live tried = trials.so_far(session.courtyard, seat)

  // She rolls her case to bring the place where she's working to the top.
  live worked_on = @tried.last()?.fit.tile() else @case.tiles.last()
  live wanted_facing = @worked_on.map(tile => F64(tile.around) + F64(tile.width()) / 2.0) else 0.0
  var facing = @wanted_facing

  task roll {
    restart on @wanted_facing

    (from, turn) = (@facing, shortest_roll(@facing, @wanted_facing))
    start = await Window.next_frame()
    var progress = 0.0
    while progress < 1.0 {
      progress = min((await Window.next_frame() - start) / 300.0, 1.0)
      @facing = from + turn * progress * (2.0 - progress)
    }
  }

  <div class="closeup">
    <svg viewBox="-76 -16 94 32" role="img" aria-label="{@larva.jeweler.name} and her case">
      <Grub length={body_length(@case)} activity={@larva.activity} is_still={clock.is_paused}/>
      <Tube case={@case} facing={@facing}>
        if @tried.last() is some(trial) {
          <Held key={trial.fit.piece.id} trial={trial} facing={@facing}/>
        }
        if @larva.activity == :gluing and @case.tiles.last() is some(tile) {
          <g class="glued"><Outline tile={tile} facing={@facing}/></g>
        }
        if @larva.activity == :trimming {
          <path class="cut" d="M{@case.front() - body_length(@case)} -12V12"/>
        }
      </Tube>
    </svg>
    <ul>
      for trial in @tried key trial.fit.piece.id { <Verdict trial={trial}/> }
    </ul>
  </div>
}

// The words aren't part of the drawing, so that they don't shrink with it.
view Verdict(trial: Trial) {
  live piece = trial.fit.piece

  <li class="trial {trial.verdict.name}">
    <svg viewBox="-4.5 -4.5 9 9" aria-hidden="true">
      <Stone
        piece={@piece}
        transform="scale({F64(@piece.length) / 2.0} {F64(@piece.width) / 2.0})"
      />
    </svg>
    <span>{trial.verdict.label}</span>
  </li>
}

fn shortest_roll(from: F64, to: F64) -> F64 {
  half_turn = F64(girth) / 2.0
  (to - from + half_turn).floor_mod(F64(girth)) - half_turn
}

view Held(trial: Trial, facing: F64) {
  <g class="held {trial.verdict.name}">
    if project(trial.fit.tile(), facing) is some(patch) {
      <Stone piece={trial.fit.piece} transform={patch.transform()}/>
    }
    <Outline tile={trial.fit.tile()} facing={facing}/>
  </g>
}

view Outline(tile: Tile, facing: F64) {
  if project(tile, facing) is some(patch) {
    <rect
      x={patch.left}
      y={patch.top}
      width={patch.right - patch.left}
      height={patch.bottom - patch.top}
      rx="1.4"
    />
  }
}
