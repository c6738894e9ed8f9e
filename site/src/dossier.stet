// The case's brief, and the list of suspects with their habits.
import icons { Icon }
import ./art/objects { PropPicture }
import ./art/portraits { Detective, Portrait, color_of }
import ./art/scenery { LandmarkPicture }
import ./game
import ./party { Focus, Habit, Suspect }
import ./words

pub view Brief() {
  live mystery = game.case.mystery

  <section class="brief">
    <div class="heading">
      <h2>"{game.number}. {@mystery.title}"</h2>
      <p class="tally">"{words.blackouts(game.case.rounds.size)} · par {@mystery.par}"</p>
    </div>
    <p>{@mystery.brief}</p>
  </section>
}

pub view Suspects() {
  <section aria-label="The suspects">
    <div class="caption" aria-hidden="true">
      <span>"They choose in this order"</span>
      <span>"Now → on the night"</span>
    </div>
    <ol>
      for suspect in Suspect.all {
        <SuspectRow suspect={suspect} habit={game.case.mystery.habits[Int(suspect)]}/>
      }
    </ol>
  </section>
}

view SuspectRow(suspect: Suspect, habit: Habit) {
  // A replay's chairs are followed as they change, but a blackout's stay hidden until it's over.
  live now = if game.is_replaying {
    game.shown.place_of(suspect)
  } else {
    game.case.room().chair_of(suspect)
  }

  live then = game.case.mystery.old_chair(suspect)

  <li
    class="suspect"
    aria-current={if game.reason?.suspect == suspect { "step" }}
    style.border-color={color_of(suspect)}
  >
    <svg class="face" viewBox="-48 -66 96 108" aria-hidden="true">
      <Portrait suspect={suspect}/>
    </svg>
    <p class="habit"><b>"The {suspect.title}"</b> " {words.habit_text(habit, suspect)}"</p>
    <FocusBadge habit={habit}/>
    <span class="sr-only">"In chair {@now + 1}, and belongs in chair {@then + 1}."</span>
    <span class="chairs" class.right={@now == @then} aria-hidden="true">
      if @now == @then {
        <Icon name={icons.check}/>
        "{@now + 1}"
      } else {
        "{@now + 1} → {@then + 1}"
      }
    </span>
  </li>
}

// A small picture of what the habit is about, struck through if the suspect avoids it.
view FocusBadge(habit: Habit) {
  <svg class="focus" viewBox="-44 -44 88 88" aria-hidden="true">
    <circle r="41" fill="#f0e5c8"/>
    <FocusPicture focus={habit.focus}/>
    if habit.pull == :away {
      <path class="ban" d="M-28 28 L28 -28 A40 40 0 0 1 -28 28 A40 40 0 0 1 28 -28"/>
    }
  </svg>
}

view FocusPicture(focus: Focus) {
  match focus {
    :prop(prop) => <g transform="translate(0 3)"><PropPicture prop={prop}/></g>
    :landmark(landmark) => <g transform="scale(0.48)"><LandmarkPicture landmark={landmark}/></g>
    :suspect(other) => <g transform="translate(0 4) scale(0.62)"><Portrait suspect={other}/></g>
    :detective => <g transform="translate(0 2) scale(0.62)"><Detective/></g>
  }
}
