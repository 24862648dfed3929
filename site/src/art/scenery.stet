// The parts of the basin that the larvae don't change.
import ../current { basin_radius }

// Half the width of the picture, which has the basin in its middle.
pub const extent = 236.0

const wall_tiles = 40

// Each layer is a picture of its own, so that the browser repaints only those that move.
pub view Layer(children: view(), ...svg) {
  <svg viewBox="{-extent} {-extent} {extent * 2.0} {extent * 2.0}" aria-hidden="true" ...>
    children()
  </svg>
}

pub view Floor() {
  <Layer>
    <radialGradient id="water" fx="0.56" fy="0.58">
      <stop stop-color="#17707a"/>
      <stop offset="0.7" stop-color="#0e525f"/>
      <stop offset="0.92" stop-color="#0a404e"/>
      <stop offset="1" stop-color="#052631"/>
    </radialGradient>
    <circle r={basin_radius + 2.0} fill="url(#water)"/>
    <Sunlight/>
    <g class="inlay">
      for petal in 0..12 { <circle cx="100" r="100" transform="rotate({petal * 30})"/> }
    </g>
    <g class="spring">
      <rect x="-14" y="-14" width="28" height="28"/>
      <rect x="-14" y="-14" width="28" height="28" transform="rotate(45)"/>
      <circle r="7"/>
    </g>
  </Layer>
}

// The net of light that ripples cast on the floor is made from the creases in some noise.
view Sunlight() {
  <filter id="sunlight">
    <feTurbulence baseFrequency="0.022" seed="4"/>
    <feColorMatrix values="0 0 0 0 0.6  0 0 0 0 1  0 0 0 0 0.95  -2.2 0 0 0 0.13"/>
    <feComposite in2="SourceGraphic" operator="in"/>
  </filter>
  <circle r={basin_radius} filter="url(#sunlight)"/>
}

// Two sets of streaks turn at different speeds, and show which way the current runs.
pub view Surface() {
  <Layer class="swirl">
    for arm in 0..5 {
      <path d="M186 0C182 70 120 128 48 132" transform="rotate({arm * 72})"/>
    }
  </Layer>
  <Layer class="swirl inner">
    for arm in 0..3 {
      <path d="M112 0C104 54 44 84-6 62S-44 6-28-12" transform="rotate({arm * 120})"/>
    }
  </Layer>
}

pub view Wall() {
  <Layer class="wall">
    <circle r="216" fill="none" stroke="#fbf5e6" stroke-width="30"/>
    for index in 0..wall_tiles {
      <g transform="rotate({index * 360 / wall_tiles})"><WallTile is_odd={index % 2 == 1}/></g>
    }
    <circle r="202" fill="none" stroke="#1f4788" stroke-width="4"/>
    <circle r="229" fill="none" stroke="#1f4788" stroke-width="2"/>
    <circle r="233" fill="none" stroke="#c46b42" stroke-width="6"/>
    <g transform="translate(-250 -196) rotate(12)"><OrangeSprig/></g>
    <g transform="translate(236 226) rotate(228) scale(0.85)"><OrangeSprig/></g>
  </Layer>
}

view WallTile(is_odd: Bool) {
  <path d="M204 0H228" transform="rotate(4.5)" stroke="#cfc2a4" stroke-width="0.7"/>
  <path d="M211 0l5-3.5 5 3.5-5 3.5Z" transform="rotate(4.5)" fill="#df9f2c"/>
  <g transform="translate(216)" fill={if is_odd { "#2a5aa5" } else { "#23857f" }}>
    <rect x="-7" y="-7" width="14" height="14"/>
    <rect x="-7" y="-7" width="14" height="14" transform="rotate(45)"/>
    <circle r="3.4" fill="#df9f2c" stroke="#fbf5e6" stroke-width="2.2"/>
  </g>
}

view OrangeSprig() {
  <g class="sprig">
    <path
      d="M0 0Q40-8 76-2"
      fill="none"
      stroke="#5d4a2a"
      stroke-width="2.2"
      stroke-linecap="round"
    />
    for (along, angle) in [(8, -58), (12, 62), (28, -44), (46, 48), (52, -40), (72, -6)] key along {
      <g transform="translate({along} -3) rotate({angle})">
        <path d="M0 0Q16-15 42 0Z" fill="#5f9444"/>
        <path d="M0 0Q16 15 42 0Z" fill="#3d7036"/>
      </g>
    }
    <circle cx="32" cy="6" r="13" fill="#ee8a1f"/>
    <circle cx="30" cy="4" r="9.5" fill="#f9a233"/>
    <circle cx="28" cy="1" r="1.5" fill="#4d6b2a"/>
  </g>
}
