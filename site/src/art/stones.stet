// What the pieces look like. Each is drawn once, in a square from -1 to 1, and is then stretched to
// its size wherever it's used. The colors are attributes, so that a saved picture has them too.
import ../piece { Material, Piece }

// A material's highlight, body and shadow.
table colors(material: Material) -> (Literal, Literal, Literal) {
  :shell    => ("#fff0e6", "#f6b9ae", "#c97f7e")
  :grit     => ("#d9c4a0", "#a88d68", "#66513a")
  :coral    => ("#ff9d7e", "#e8462f", "#931c1c")
  :pearl    => ("#ffffff", "#ece8ea", "#9d9cb8")
  :glass    => ("#d5fff0", "#52d6ae", "#15876f")
  :amethyst => ("#ecd0ff", "#a667e0", "#582a94")
  :lapis    => ("#7ea6ff", "#2b52d4", "#14247a")
  :gold     => ("#fff7c2", "#f2bb30", "#a3660b")
}

const cuts = 3

const pebbles: [Str; cuts] = [
  "M-.2-1C.6-1 1-.9 1-.1S.9 1 .1 1-1 .9-1 .2-.9-1-.2-1Z",
  "M.3-1C.9-1 1-.5 1 .3S.5 1-.3 1-1 .5-1-.2-.6-1 .3-1Z",
  "M-.5-1C.4-1 .9-.9 .97-.3S1 1 .4 1-.9 1-.97 .3-1-1-.5-1Z",
]

const shards: [Str; cuts] = [
  "M-.6-1H.7L1-.6V.6L.5 1H-.7L-1 .5V-.6Z",
  "M-.9-.9L.5-1 1-.5 .9 .9-.4 1-1 .5Z",
  "M-.5-1L.9-.9 1 .4 .6 1-.9 .9-1-.4Z",
]

const flakes: [Str; cuts] = [
  "M-.8-.9L0-1 .8-.85 1-.1 .85 .85 .1 1-.8 .9-1 .1Z",
  "M-.6-1L.2-.88 .9-.95 1 .3 .7 1-.2 .9-1 .8-.9-.1-1-.6Z",
  "M-.95-.7L-.3-1 .7-.95 1-.4 .88 .2 1 .8 0 1-.85 .85Z",
]

// The page draws this once, and `Stone` refers to it.
pub view Definitions() {
  <defs id="stones">
    for material in Material.all {
      (highlight, body, shadow) = colors(material)
      <radialGradient id="sheen-{Int(material)}" cx="0.36" cy="0.3" r="0.85">
        <stop stop-color={highlight}/>
        <stop offset="0.45" stop-color={body}/>
        <stop offset="1" stop-color={shadow}/>
      </radialGradient>
      for cut in 0..cuts {
        <g
          id="stone-{material.name}-{cut}"
          fill="url(#sheen-{Int(material)})"
          stroke-linecap="round"
        >
          <Shape material={material} cut={cut}/>
        </g>
      }
    }
  </defs>
}

view Shape(material: Material, cut: Int) {
  match material {
    :shell => {
      <path d="M-1-.5L-.6-.6Q-.2-1.1 .3-.97Q.8-.95.85-.5Q1.15 0 .85 .5Q.8 .95 .3 .97Q-.2 1.1-.6 .6L-1 .5Z"/>
      <path
        d="M-.8-.2L.25-.85M-.8-.1L.75-.45M-.8 0H.9M-.8 .1L.75 .45M-.8 .2L.25 .85"
        stroke="#c4716f"
        stroke-width="0.07"
        stroke-opacity="0.7"
      />
    }
    :grit | :lapis => {
      <path d={pebbles[cut]}/>
      <path
        d="M-.5 .3h.02M.2-.5h.06M.5 .2v.02M0 .6h.03M-.1 0v.02M.6-.3v.01"
        transform="rotate({cut * 110})"
        stroke={if material == :lapis { "#f3d98a" } else { "#5a4631" }}
        stroke-width="0.11"
      />
    }
    :coral => {
      <circle r="1"/>
      <circle r="0.2" fill="#5e1014" stroke="#ffb79c" stroke-width="0.06"/>
      <path d="M-.68-.2A.7 .7 0 0 1-.2-.68" fill="none" stroke="#ffe2d4" stroke-width="0.12"/>
    }
    :pearl => {
      <circle r="1"/>
      <path d="M.75 .2A.78 .78 0 0 1 .1 .77" fill="none" stroke="#ffe6ee" stroke-width="0.13"/>
      <circle cx="-0.32" cy="-0.38" r="0.2" fill="#fff"/>
    }
    :glass => {
      <path d={shards[cut]}/>
      <path
        d="M-.65 .2L.1-.65M-.4 .4L-.1 .05"
        stroke="#fff"
        stroke-opacity="0.7"
        stroke-width="0.1"
      />
    }
    :amethyst => {
      <path d={shards[cut]}/>
      <path
        d="M-.7-.7L.7 .7M.7-.7L-.7 .7"
        stroke="#f3e0ff"
        stroke-opacity="0.5"
        stroke-width="0.05"
      />
      <path
        d={shards[cut]}
        transform="scale(0.55)"
        stroke="#f3e0ff"
        stroke-opacity="0.7"
        stroke-width="0.09"
      />
    }
    :gold => {
      <path d={flakes[cut]}/>
      <path
        d="M-.7-.6L.1-.2 .7-.7 .3 .2-.6 .5-.2 0Z"
        transform="rotate({cut * 90})"
        fill="#fffbe0"
        fill-opacity="0.4"
      />
    }
  }
}

// Less `light` lets the dark behind it show through, which costs the browser less than a filter.
pub view Stone(piece: Piece, transform: Str, light: F64? = none) {
  <use
    href="#stone-{piece.material.name}-{piece.id % cuts}"
    transform={transform}
    fill-opacity={light}
    stroke-opacity={light}
  />
}

// A piece of a material, to set beside its name.
pub view Swatch(material: Material) {
  <svg class="swatch" viewBox="-1.1 -1.1 2.2 2.2" aria-hidden="true">
    <use href="#stone-{material.name}-0"/>
  </svg>
}
