// Helpers for building test data.
import ./measurements { Test }
import ./plane { Point }

// Generated points on a grid this small are often repeated, on one line or on one circle.
pub type Small = Int where -4 <= it <= 4

pub fn at(load: Int, angle: Int) -> Point { Point { load, angle } }

pub fn test_at(load: Int, angle: Int, force: Int = 0) -> Test {
  Test { name: "{load}/{angle}", point: at(load, angle), force }
}
