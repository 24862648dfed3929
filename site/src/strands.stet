// Which strand of the necklace is on show, and the cards for its cases.
import ./art/strand { places }
import ./hoard { Jewel }
import ./row_keys
import ./session

// With none, it's the newest.
var chosen: Int? = none

pub live case_count = session.courtyard.hoard.necklace.size
pub live count = max(@case_count.ceil_div(places), 1)
pub live shown = min(@chosen else @count, @count - 1)

live start = @shown * places
pub live jewels = session.courtyard.hoard.necklace[@start..min(@start + places, @case_count)]

// A card's id stays with its case wherever that moves.
pub data Card { id: Text, jewel: Jewel }

// No other case has the same first piece. But a bare case has none, and its maker may have a
// namesake who's just like her, so the ids still have to be told apart.
pub fn cards_for(strung: [Jewel]) -> List<Card> {
  ids = row_keys.for_rows(
    strung.map(jewel => (jewel.maker, jewel.case.tiles.first()?.piece.id else 0))
  )
  List.filled_by(strung.size, place => Card { id: ids[place], jewel: strung[place] })
}

pub fn turn_to(index: Int) { @chosen = index }
pub fn follow_newest() { @chosen = none }

// If the chosen strand goes, the last one is chosen, so that a new one doesn't take its place
// later.
task keep_to_a_strand {
  restart on @count

  if @chosen is not none { @chosen = @shown }
}

// The places are counted along the strand that's on show.
pub fn move(from: Size, to: Size) { session.restring(@start + from, @start + to) }
