// The case's brief, and the list of suspects with their habits.
import icons { Icon }
import ./art/badges { HabitBadge }
import ./art/portraits { Portrait, color_of }
import ./party { Habit, Suspect }
import ./play/game
import ./play/replaying
import ./words

pub view Brief() {
  live mystery = game.inquiry.mystery

  <section class="brief">
    <div class="heading">
      <h2>"{game.number}. {@mystery.title}"</h2>
      <p class="tally">"{words.blackouts(game.inquiry.rounds.size)} · par {@mystery.par}"</p>
    </div>
    <p>{@mystery.brief}</p>
  </section>
}

pub view Suspects() {
  <section aria-label="The suspects">
    <div class="caption" aria-hidden="true">
      <span>"They choose in this order"</span>
      <span>"Now → on the night"</span>
    </div>
    <ol>
      for suspect in Suspect.all {
        <SuspectRow suspect={suspect} habit={game.inquiry.mystery.habits[Int(suspect)]}/>
      }
    </ol>
  </section>
}

view SuspectRow(suspect: Suspect, habit: Habit) {
  // A replay's chairs are followed as they change, but a blackout's stay hidden until it's over.
  live now = if replaying.is_open {
    game.shown.place_of(suspect)
  } else {
    game.on_show.room().chair_of(suspect)
  }

  live then = game.inquiry.mystery.old_chair(suspect)

  <li
    class="suspect"
    aria-current={if replaying.reason?.suspect == suspect { "step" }}
    style.border-color={color_of(suspect)}
  >
    <svg class="face" viewBox="-48 -66 96 108" aria-hidden="true">
      <Portrait suspect={suspect}/>
    </svg>
    <p class="habit"><b>"The {suspect.title}"</b> " {words.habit_text(habit, suspect)}"</p>
    <svg class="focus" viewBox="-45 -45 90 90" aria-hidden="true"><HabitBadge habit={habit}/></svg>
    <span class="sr-only">"In chair {@now + 1}, and belongs in chair {@then + 1}."</span>
    <span class="chairs" class.right={@now == @then} aria-hidden="true">
      if @now == @then {
        <Icon name={icons.check}/>
        "{@now + 1}"
      } else {
        "{@now + 1} → {@then + 1}"
      }
    </span>
  </li>
}
