// Where things go in the picture, which is 800 units square with the table's center at the origin.
import math { tau }
import ../ring { Chair, chair_count }

pub const prop_radius = 99
pub const plate_radius = 170
pub const chair_radius = 286
pub const standing_radius = 338

pub data Point { x: F64, y: F64 }

// The angle of a chair, clockwise from the top. `places` may go round more than once, or backward.
pub fn degrees(places: Int) -> Int { places * 360 / chair_count }

pub fn point(chair: Chair, radius: Int) -> Point {
  angle = tau * F64(chair) / F64(chair_count)
  Point { x: (F64(radius) * angle.sin()).round(), y: (-F64(radius) * angle.cos()).round() }
}

// How far across the picture a coordinate is.
pub fn percent(coordinate: F64) -> F64 { 50.0 + coordinate / 8.0 }

// The point that is these fractions of the way across the picture, and down it.
pub fn from_fractions(across: F64, down: F64) -> Point {
  Point { x: (across - 0.5) * 800.0, y: (down - 0.5) * 800.0 }
}

// The chair in whose direction a point lies, or none if it's too near the center to tell.
pub fn chair_toward(at: Point) -> Chair? {
  if at.x * at.x + at.y * at.y < 40.0 * 40.0 { return none }
  places = try (at.x.atan2(-at.y) / tau * F64(chair_count)).round().to_int()
  places.floor_mod(chair_count)
}

pub fn translate(chair: Chair, radius: Int) -> Text {
  at = point(chair, radius)
  "translate({at.x} {at.y})"
}

// Returns the count of places that ends at `chair` and is nearest to `from`, so that someone going
// from the last chair to the first takes one step, and not seven steps back.
pub fn wind_to(from: Int, chair: Chair) -> Int {
  claim result.floor_mod(chair_count) == chair and (result - from).abs() <= chair_count / 2

  forward = (chair - from).floor_mod(chair_count)
  if forward <= chair_count / 2 { from + forward } else { from + forward - chair_count }
}

expect point(2, 100) == Point { x: 100.0, y: 0.0 }
expect every chair in 0..chair_count { chair_toward(point(chair, prop_radius)) == chair }

expect chair_toward(Point { x: -20.0, y: -300.0 }) == 0
  and chair_toward(Point { x: 5.0, y: 5.0 }) is none

expect wind_to(7, 0) == 8 and wind_to(8, 6) == 6 and wind_to(0, 7) == -1 and wind_to(1, 5) == 5
