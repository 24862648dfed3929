// The page's state, and the clock that drives it.
import random
import ./courtyard { Courtyard }
import ./founders

// A longer gap between frames, as when the tab was hidden, counts as this many seconds.
const longest_frame = 0.1

var rng = random.new(Random.below(1 << 30))

pub var courtyard = first_courtyard()

fn first_courtyard() -> Courtyard {
  var founding_rng = random.new(Random.below(1 << 30))
  founders.courtyard(edit founding_rng)
}

task keep_time {
  var last_frame = await Window.next_frame()
  loop {
    now = await Window.next_frame()
    _ = @courtyard.advance(min((now - last_frame) / 1000.0, longest_frame), edit @rng)
    last_frame = now
  }
}
