<svg xmlns="http://www.w3.org/2000/svg" viewBox="-16 -16 32 32">
  <circle r="16" fill="#0e525f"/>
  <g transform="rotate(-40)">
    <rect x="-12" y="-4" width="7.5" height="8" rx="2.5" fill="#f2bb30"/>
    <rect x="-4" y="-5" width="7.5" height="10" rx="2.5" fill="#e8462f"/>
    <rect x="4" y="-6" width="7.5" height="12" rx="2.5" fill="#ece8ea"/>
  </g>
</svg>
