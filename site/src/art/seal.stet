// The wax seal of a commission. It uses no style sheet, so that it can be saved.

// It's about 12 across, and centered on the origin.
pub view Wax(...g) {
  <g ...>
    <circle
      r="5"
      fill="#b3202c"
      stroke="#b3202c"
      stroke-width="2.2"
      stroke-dasharray="0 2.62"
      stroke-linecap="round"
    />
    <circle r="4.1" fill="none" stroke="#f3d98a" stroke-width="0.55"/>
    <path d="M0-3L.8-.8 3 0 .8 .8 0 3-.8 .8-3 0-.8-.8Z" fill="#f3d98a"/>
  </g>
}

// A seal to set beside some words.
pub view Seal() {
  <svg class="wax" viewBox="-6.2 -6.2 12.4 12.4" width="15" height="15" aria-hidden="true">
    <Wax/>
  </svg>
}
