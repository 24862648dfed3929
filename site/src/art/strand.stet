// One strand of the necklace, laid out on velvet. It uses no style sheet, so that it can be saved.
import ../hoard { Jewel }
import ../piece { Material }
import ../words
import ./seal { Wax }
import ./tube { Tube }

pub const places = 13

const cord_radius = 150
const degrees_apart = 9.0

// How far from the bottom of the cord a case hangs, if there are `count` centered on it. SVG turns
// clockwise, so the first has the largest angle and is on the left.
fn degrees(index: Int, count: Int) -> F64 { (F64(count - 1) / 2.0 - F64(index)) * degrees_apart }

expect [degrees(0, 1), degrees(0, 2), degrees(1, 2), degrees(0, 13)] == [0.0, 4.5, -4.5, 54.0]

pub view Strand(jewels: [Jewel], ...svg) {
  live spare = (places - jewels.size) / 2

  <svg
    viewBox="-205 50 410 180"
    role="img"
    aria-label="A strand with {jewels.size.with_noun("case", "cases")}"
    ...
  >
    <g fill="none" stroke-linecap="round">
      <circle r={cord_radius} stroke="#8a6420" stroke-width="1"/>
      <circle r={cord_radius} stroke="#e9c46a" stroke-width="2.2" stroke-dasharray="1.4 3"/>
    </g>
    for index in -@spare..jewels.size + @spare {
      <g transform="rotate({degrees(index, jewels.size) + 90.0}) translate({cord_radius})">
        if jewels.get(index) is some(jewel) {
          <Pendant key={jewel.maker.name} jewel={jewel}/>
        } else {
          <path
            d="M12-6L64-8Q68 0 64 8L12 6Q6 0 12-6Z"
            fill="#ffffff05"
            stroke="#e9c46a30"
            stroke-width="0.5"
            stroke-dasharray="1.5 2"
          />
        }
      </g>
    }
  </svg>
}

// A case hangs from a cap on its tail.
view Pendant(jewel: Jewel) {
  <g class="pendant">
    <title>"{jewel.maker.name}’s case: {words.workmanship(jewel.maker, jewel.case)}"</title>
    <path
      d="M18-1.5H{jewel.case.length() - 7}"
      stroke="#00000038"
      stroke-width="18"
      stroke-linecap="round"
    />
    <circle cx="1.6" r="2.4" fill="none" stroke="#f3d98a" stroke-width="0.9"/>
    <g transform="translate({jewel.case.length() + 6})"><Tube case={jewel.case}/></g>
    <path
      d="M3.5 0C3.5-4 6-7 11-7.8Q9-5 11.5-2.8Q9.5 0 11.5 2.8Q9 5 11 7.8C6 7 3.5 4 3.5 0Z"
      fill="url(#sheen-{Int(Material.gold)})"
      stroke="#8a6420"
      stroke-width="0.3"
    />
    if jewel.is_sealed {
      <Wax
        class="seal"
        role="img"
        aria-label="Seal"
        transform="translate({jewel.case.length() + 5}) scale(1.1)"
      />
    }
  </g>
}
