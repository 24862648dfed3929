import json { Json }
import math { pi, tau }

// A place in the basin, measured from its middle, with y pointing down.
pub data Point { x: F64 = 0.0, y: F64 = 0.0 }
pub Point is vector
pub Point is Json

pub fn Point.polar(radius: F64, angle: F64) -> Point {
  Point { x: radius * angle.cos(), y: radius * angle.sin() }
}

pub fn Point.length(self) -> F64 { (@x * @x + @y * @y).sqrt() }
pub fn Point.angle(self) -> F64 { @y.atan2(@x) }
pub fn Point.distance_to(self, other: Point) -> F64 { (other - self).length() }

// The nearest point that's no further than `radius` from the middle.
pub fn Point.within(self, radius: F64) -> Point {
  if @length() <= radius { self } else { Point.polar(radius, @angle()) }
}

// The shorter turn from one angle to another.
pub fn turn_between(from: F64, to: F64) -> F64 { (to - from + pi).floor_mod(tau) - pi }

expect Point { x: 1.0, y: 1.0 }.distance_to(Point { x: 4.0, y: 5.0 }) == 5.0
expect Point { y: 9.0 }.within(2.0).distance_to(Point { y: 2.0 }) < 0.001
expect turn_between(3.0, -3.0).is_near(0.283, 0.001)
