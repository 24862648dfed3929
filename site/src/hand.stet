// The keeper's hand: which dish it takes from, and where it's pouring.
import math { tau }
import ./current { basin_radius }
import ./piece { Material }
import ./point { Point }
import ./saving
import ./session

const pinch = 5
const handful = 20

pub data Splash { key id: Int, position: Point }

pub var material = Material.glass
pub var splashes = List<Splash>()
var splash_count = 0

// Where each finger or other pointer is, by its id, for as long as it's held down.
var held = Map<Int, Point>()

pub fn choose(chosen: Material) { @material = chosen }

pub fn press(pointer: Int, position: Point) {
  @held[pointer] = position
  drop(@material, position, pinch)
  saving.save()
}

pub fn move(pointer: Int, position: Point) {
  if @held.has(pointer) { @held[pointer] = position }
}

pub fn release(pointer: Int) {
  if not @held.has(pointer) { return }
  @held.retain((other, _) => other != pointer)
  if @held.is_empty() { saving.save() }
}

fn release_all() {
  for pointer in @held.keys() { release(pointer) }
}

// Drops a few pinches round the basin, for someone who isn't aiming.
pub fn throw_handful(thrown: Material) {
  for _ in 0..handful / pinch {
    drop(thrown, Point.polar(basin_radius * 0.6, F64(Random.below(360)) * tau / 360.0), pinch)
  }

  saving.save()
}

fn is_on_water(position: Point) -> Bool { position.length() <= basin_radius }

fn drop(dropped: Material, position: Point, count: Size) {
  if not is_on_water(position) or session.courtyard.room() == 0 { return }
  if session.scatter(dropped, position, count) { splash(position) }
}

action splash(position: Point) {
  overlap if running

  @splash_count += 1
  id = @splash_count
  @splashes.push(Splash { id, position })
  await sleep(1s)
  @splashes.retain(other => other.id != id)
}

// There's one stream, however many fingers are down. It falls under the latest that's on the water.
task pour {
  run while not @held.is_empty()

  // An ordinary click is over before this starts.
  await sleep(250ms)
  loop {
    if @held.values().last_where(is_on_water) is some(position) { drop(@material, position, 2) }
    await sleep(100ms)
  }
}

// A button that's let go in another window is never reported.
task release_on_leaving {
  loop {
    await Window.wait_for(["blur"])
    release_all()
  }
}
