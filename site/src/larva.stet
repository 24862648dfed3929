// A larva: who she is, where she is and what she's doing. Her case is kept in the hoard.
import json { Json }
import ./case { Case }
import ./current { basin_radius }
import ./piece { Piece }
import ./point { Point, turn_between }
import ./taste { Taste }

pub const larva_count = 5

// Each larva has a seat, which passes to her daughter.
pub type Seat = Int where 0 <= it < larva_count

// How far from her mouth she can pick up a piece.
pub const reach = 24.0

// She's fully grown once she has built this far, counting what she has trimmed off.
pub const full_growth = 80

const crawl_speed = 42.0
const turn_speed = 3.2

// She turns about a point that's this far behind her mouth.
const pivot_distance = 14.0

// She has a `partner` if she came from a cross. It's the one that her mother was crossed with.
pub data Jeweler {
  name: Text,
  mother: Text? = none,
  partner: Text? = none,
  generation: Size = 1,
  taste: Taste,
}

pub Jeweler is Json

pub type Activity =
  | waiting
  | fetching(Piece)
  | measuring(List<Piece>)
  | gluing
  | trimming
  | pupating

pub Activity is Json

// `seconds` is how long she has been at her activity, and `misses` is how many times in a row
// nothing that she tried has fitted.
pub data Larva {
  jeweler: Jeweler,
  mouth: Point,
  heading: F64 = 0.0,
  activity: Activity = :waiting,
  seconds: F64 = 0.0,
  misses: Size = 0,
}

pub Larva is Json

pub fn Larva.can_reach(self, position: Point) -> Bool {
  spec x = position.x - @mouth.x
  spec y = position.y - @mouth.y

  // Her reach is a circle round her mouth, give or take some rounding. The bounds are wider than
  // the basin.
  claim if x.abs() <= 1000.0 and y.abs() <= 1000.0 {
    if result {
      x * x + y * y <= reach * reach + 0.001
    } else {
      x * x + y * y >= reach * reach - 0.001
    }
  }

  @mouth.distance_to(position) <= reach
}

// The more often she has missed, the shallower the gaps that she'll settle for.
pub fn Larva.leeway(self) -> Size { 1 + @misses * 2 }

pub fn Larva.behind(self, distance: F64) -> Point { @mouth - Point.polar(distance, @heading) }

pub fn Larva.begin(edit self, take activity: Activity) {
  @activity = activity
  @seconds = 0.0
}

// She turns on the spot until she faces roughly the right way, and then walks.
pub fn Larva.crawl_toward(edit self, goal: Point, seconds: F64) {
  pivot = @behind(pivot_distance)
  turn = turn_between(@heading, (goal - pivot).angle())
  @heading = turn_between(0.0, @heading + turn.clamp(-turn_speed * seconds, turn_speed * seconds))
  stride = crawl_speed * seconds * max(turn.cos(), 0.0)
  @mouth = (pivot + Point.polar(pivot_distance + stride, @heading)).within(basin_radius - 12.0)
}

pub fn percent_grown(case: Case) -> Int { min(case.front(), full_growth) * 100 / full_growth }

// How long a case she needs. She builds faster than she grows, so its tail has to come off.
pub fn body_length(case: Case) -> Size { 30 + min(case.front(), full_growth) * 2 / 5 }
