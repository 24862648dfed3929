// The keeper's hand: which dish it takes from, and where it's pouring.
import math { tau }
import ./current { basin_radius }
import ./piece { Material }
import ./point { Point }
import ./session

const pinch = 5
const handful = 20

pub data Splash { key id: Int, position: Point }

pub var material = Material.glass
pub var splashes = List<Splash>()
var splash_count = 0

// Where the pointer is, for as long as it's held down.
var held_at: Point? = none

pub fn choose(chosen: Material) { @material = chosen }

pub fn press(position: Point) {
  @held_at = position
  drop(@material, position, pinch)
  session.save()
}

pub fn move(position: Point) {
  if @held_at is not none { @held_at = position }
}

pub fn release() {
  if @held_at is none { return }
  @held_at = none
  session.save()
}

// Drops a few pinches round the basin, for someone who isn't aiming.
pub fn throw_handful(thrown: Material) {
  for _ in 0..handful / pinch {
    drop(thrown, Point.polar(basin_radius * 0.6, F64(Random.below(360)) * tau / 360.0), pinch)
  }

  session.save()
}

fn drop(dropped: Material, position: Point, count: Size) {
  if position.length() > basin_radius or session.courtyard.room() == 0 { return }
  session.scatter(dropped, position, count)
  splash(position)
}

action splash(position: Point) {
  overlap if running

  @splash_count += 1
  id = @splash_count
  @splashes.push(Splash { id, position })
  await sleep(1s)
  @splashes.retain(other => other.id != id)
}

task pour {
  run while @held_at is not none

  // An ordinary click is over before this starts.
  await sleep(250ms)
  while @held_at is some(position) {
    drop(@material, position, 2)
    await sleep(100ms)
  }
}

// A button that's let go in another window is never reported.
task release_on_leaving {
  loop {
    await Window.wait_for(["blur"])
    release()
  }
}
