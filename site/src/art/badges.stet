// A habit as a picture, in a circle of radius 44 round the origin.
import ../party { Focus, Habit }
import ./objects { PropPicture }
import ./portraits { Detective, Portrait }
import ./scenery { LandmarkPicture }

// It shows what the habit is about, ringed in green, or struck through in red if that's avoided.
pub view HabitBadge(habit: Habit) {
  <circle r="40" fill="#f6ecd4" stroke="#2f9e5b" stroke-width="6"/>
  <FocusPicture focus={habit.focus}/>
  if habit.pull == :away {
    <g class="ban" fill="none" stroke="#d8382c">
      <circle r="40" stroke-width="8"/>
      <path d="M-28 28 L28 -28" stroke-width="5" opacity="0.85"/>
    </g>
  }
}

view FocusPicture(focus: Focus) {
  match focus {
    :prop(prop) => <g data-about={prop.name} transform="translate(0 3) scale(0.95)">
      <PropPicture prop={prop}/>
    </g>
    :landmark(landmark) => <g data-about={landmark.name} transform="scale(0.44)">
      <LandmarkPicture landmark={landmark}/>
    </g>
    :suspect(other) => <g data-about={other.name} transform="translate(0 4) scale(0.6)">
      <Portrait suspect={other}/>
    </g>
    :detective => <g data-about="you" transform="translate(0 2) scale(0.6)"><Detective/></g>
  }
}
