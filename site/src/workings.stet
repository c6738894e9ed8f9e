// The marks that a replay draws over the room, to show how one choice was made.
import ./art/layout
import ./reasons { Reason }
import ./ring { Chair, distance, steps_clockwise }

const rim_radius = 226

// Lights up the place that the habit is about. It goes under the plates and the people.
pub view Anchor(reason: Reason) {
  <path
    class="anchor {reason.wish.pull.name}"
    transform="rotate({layout.degrees(reason.wish.anchor)})"
    d="M0 0 L-148 -358 A388 388 0 0 1 148 -358Z"
  />
}

pub view Workings(reason: Reason) {
  if not reason.tied.is_empty() and reason.own != reason.chosen {
    <ClockwiseArrow from={reason.own} to={reason.chosen}/>
  }
  for chair in reason.free {
    at = layout.point(chair, layout.chair_radius)
    <g
      class="gap"
      class.chosen={chair == reason.chosen}
      class.tied={reason.tied.has(chair)}
      data-chair={chair + 1}
      transform="translate({at.x} {at.y + (if chair == reason.chosen { 52.0 } else { 0.0 })})"
    >
      <rect x="-55" y="-16" width="110" height="32" rx="16"/>
      <text>"{distance(chair, reason.wish.anchor)} away"</text>
    </g>
  }
}

view ClockwiseArrow(from: Chair, to: Chair) {
  live start = layout.point(from, rim_radius)
  live end = layout.point(to, rim_radius)
  live long_way = if steps_clockwise(from, to) > 4 { 1 } else { 0 }

  <g class="clockwise">
    <circle cx={@start.x} cy={@start.y} r="7"/>
    <path
      class="shaft"
      d="M{@start.x} {@start.y} A{rim_radius} {rim_radius} 0 {@long_way} 1 {@end.x} {@end.y}"
    />
    <path
      transform="rotate({layout.degrees(to)}) translate(0 {-rim_radius})"
      d="M10 0 L-14 -13 V13Z"
    />
  </g>
}
