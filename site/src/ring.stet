// The geometry of a round table. Chairs are numbered clockwise from 0, and are shown from 1.

pub const chair_count = 8

pub type Chair = Int where 0 <= it < chair_count

pub const all_chairs: List<Chair> = [0, 1, 2, 3, 4, 5, 6, 7]

// The chair that is `steps` places clockwise from `from`.
pub fn clockwise(from: Chair, steps: Chair) -> Chair {
  claim steps_clockwise(from, result) == steps

  if from + steps < chair_count { from + steps } else { from + steps - chair_count }
}

pub fn steps_clockwise(from: Chair, to: Chair) -> Chair {
  claim (from + result) % chair_count == to

  if from <= to { to - from } else { to - from + chair_count }
}

// How many places apart two chairs are, by the shorter way round.
pub fn distance(a: Chair, b: Chair) -> Int {
  claim result == min(steps_clockwise(a, b), steps_clockwise(b, a))

  gap = (a - b).abs()
  min(gap, chair_count - gap)
}

expect clockwise(6, 3) == 1
expect steps_clockwise(6, 1) == 3 and steps_clockwise(1, 6) == 5
expect distance(7, 0) == 1 and distance(1, 5) == 4 and distance(3, 3) == 0
