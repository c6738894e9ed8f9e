// The marks that a replay draws over the room, to show how one choice was made.
import ./art/layout
import ./reasons { Reason }
import ./ring { Chair, distance, steps_clockwise }

const rim_radius = 226

// Lights up the place that the habit is about. It goes under the plates and the people.
pub view Anchor(reason: Reason) {
  <path
    class="anchor {reason.wish.pull.name}"
    transform="rotate({layout.degrees(reason.wish.anchor)})"
    d="M0 0 L-148 -358 A388 388 0 0 1 148 -358Z"
  />
}

pub view Workings(reason: Reason) {
  if not reason.tied.is_empty() and reason.own != reason.chosen {
    <ClockwiseArrow from={reason.own} to={reason.chosen}/>
  }
  for chair in reason.free {
    at = layout.point(chair, layout.chair_radius)
    (across, down) = label_offset(chair, chair == reason.chosen)
    <g
      class="gap"
      class.chosen={chair == reason.chosen}
      class.tied={reason.tied.has(chair)}
      data-chair={chair + 1}
      transform="translate({at.x + across} {at.y + down})"
    >
      <rect x="-50" y="-16" width="100" height="32" rx="16"/>
      <text>"{distance(chair, reason.wish.anchor)} away"</text>
    </g>
  }
}

// A chair's label lies on it, unless someone has just sat down there. Then it goes to a side that's
// clear of their name, of the table, and of anyone who is standing.
table label_offset(chair: Chair, is_taken: Bool) -> (F64, F64) {
  0      | false => (-12.0, 0.0)
  _      | false => (0.0, 0.0)
  0      | true  => (-12.0, -82.0)
  1 or 2 | true  => (0.0, -82.0)
  3      | true  => (102.0, 0.0)
  4      | true  => (14.0, 82.0)
  5 or 6 | true  => (0.0, 82.0)
  _      | true  => (-102.0, 0.0)
}

view ClockwiseArrow(from: Chair, to: Chair) {
  live start = layout.point(from, rim_radius)
  live end = layout.point(to, rim_radius)
  live long_way = if steps_clockwise(from, to) > 4 { 1 } else { 0 }

  <g class="clockwise">
    <circle cx={@start.x} cy={@start.y} r="7"/>
    <path
      class="shaft"
      d="M{@start.x} {@start.y} A{rim_radius} {rim_radius} 0 {@long_way} 1 {@end.x} {@end.y}"
    />
    <path
      transform="rotate({layout.degrees(to)}) translate(0 {-rim_radius})"
      d="M10 0 L-14 -13 V13Z"
    />
  </g>
}
