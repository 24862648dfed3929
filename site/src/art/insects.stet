// The insects, seen from above and facing right.
import ../larva { Activity }

// How far her mouth is in front of her case's rim.
pub const neck = 13.0

// A larva without her case, whose rim would be at the origin.
pub view Grub(length: Int, activity: Activity, is_still: Bool) {
  <g class="grub {pose(activity)}" class.still={is_still}>
    <path class="abdomen" d="M-3 0H{14 - length}"/>
    <path class="segments" d="M-3 0H{13 - length}"/>
    <g class="forebody"><Forebody/></g>
  </g>
}

table pose(activity: Activity) -> Literal {
  :waiting                 => "resting"
  :fetching(_)             => "walking"
  :measuring(_) or :gluing => "working"
  :trimming or :pupating   => "withdrawn"
}

view Forebody() {
  for side in [1, -1] {
    <g class="legs" class.left={side < 0} transform="scale(1 {side})">
      <path d="M0 3L1 8.5-1.5 12.5-1 14"/>
      <path d="M3.5 3L7 8 7 12 8.5 13"/>
      <path d="M6.5 2L10 6 14 4.5 15 3"/>
    </g>
  }
  <rect class="plate pale" x="-2.5" y="-4.1" width="5" height="8.2" rx="2.2"/>
  <rect class="plate" x="1.6" y="-3.7" width="4" height="7.4" rx="1.8"/>
  <ellipse class="head" cx="10.2" rx="3.1" ry="2.8"/>
  <rect class="plate" x="5" y="-3.2" width="3.4" height="6.4" rx="1.5"/>
  <path class="markings" d="M-1.5 0H9.8L12-1M9.8 0L12 1"/>
  <path class="eyes" d="M11.4-1.9h.1M11.4 1.9h.1"/>
  <path class="glints" d="M11.5-2.1h.01M11.5 1.7h.01"/>
}

// A caddisfly, with her long antennae and her four soft wings.
pub view Adult() {
  for side in [1, -1] {
    <g transform="scale(1 {side})">
      <g class="wings">
        <path class="hind" d="M0 1C-2 14-10 24-17 23S-18 6-6 1Z"/>
        <path class="fore" d="M4 1C9 14 8 31 1 35S-10 22-1 1Z"/>
        <path class="veins" d="M2 2Q5 18 2 33M1 2Q0 18-2 32M0 2Q-4 16-5 26M-2 2Q-7 14-14 21"/>
      </g>
      <path class="antenna" d="M10 1Q24 2 38 13"/>
    </g>
  }
  <ellipse class="plate" cx="-7" rx="11" ry="2.4"/>
  <ellipse class="plate" cx="3" rx="4.5" ry="3"/>
  <circle class="head" cx="8.5" r="2.4"/>
  <path class="eyes" d="M9-2h.1M9 2h.1"/>
}
