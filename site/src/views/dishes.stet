// The dishes that the keeper scatters from.
import icons { Icon }
import ../art/stones { Stone }
import ../hand
import ../piece { Material, Piece }
import ../session

pub view Dishes() {
  live is_full = session.courtyard.room() == 0

  <fieldset class="dishes" aria-label="What to scatter">
    for material in Material.all {
      <label class="dish">
        <input
          type="radio"
          name="material"
          aria-label={material.label}
          aria-describedby="stock-{material.name}"
          checked={material == hand.material}
          on.change={hand.choose(material)}
        />
        <Dish material={material}/>
        <span>
          {material.label}" "
          <small id="stock-{material.name}" title="Loose in the basin">
            {session.stock[Int(material)]}
          </small>
        </span>
      </label>
    }
  </fieldset>
  <div class="actions">
    <p role="status">
      if @is_full {
        "The basin is full. Let the larvae use some up."
      } else {
        "Pick a dish, then tap the water, or hold to pour."
      }
    </p>
    <button class="primary" disabled={@is_full} on.click={hand.throw_handful(hand.material)}>
      <Icon name={icons.sparkles}/>"Scatter a handful"
    </button>
    <button on.click={session.stir()}><Icon name={icons.refresh_cw}/>"Stir"</button>
  </div>
}

// The pieces are heaped as a sunflower's seeds are, with the middle ones on top.
view Dish(material: Material) {
  <svg viewBox="-20 -20 40 40" aria-hidden="true">
    <circle r="19" fill="#fbf5e6" stroke="#c46b42" stroke-width="2"/>
    <circle r="15" fill="#23343c"/>
    for id in reverse 0..13 {
      <Stone
        piece={Piece { id, material, width: 6, length: 6 }}
        transform="rotate({id * 137}) translate({(F64(id).sqrt() * 3.1).to_fixed(1)}) scale(3.3)"
      />
    }
  </svg>
}
