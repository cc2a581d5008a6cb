// Places and directions on the map. y points down, so a positive turn is to the right.
import math { pi, tau }
import vectors { Vec2 }

pub type Point = Vec2<F64>

pub fn point(x: F64, y: F64) -> Point { Point { x, y } }

pub fn direction(angle: F64) -> Point { point(angle.cos(), angle.sin()) }

pub fn angle_of(vector: Point) -> F64 { vector.y.atan2(vector.x) }

pub fn distance(a: Point, b: Point) -> F64 { (b - a).length() }

// The unit vector from one place to another, or zero if they're the same.
pub fn toward(from: Point, to: Point) -> Point { (to - from).normalize_or_zero() }

// The shorter way round from one angle to another.
pub fn turn_between(from: F64, to: F64) -> F64 { (to - from + pi).floor_mod(tau) - pi }

// Falls from 1, when there's no gap, to 0 at `range` and beyond.
pub fn nearness(gap: F64, range: F64) -> F64 { max(0.0, 1.0 - gap / range) }

expect distance(point(1.0, 2.0), point(4.0, -2.0)) == 5.0
expect turn_between(0.1, tau - 0.1).is_near(-0.2, 0.000001)
expect nearness(25.0, 100.0) == 0.75 and nearness(300.0, 100.0) == 0.0
