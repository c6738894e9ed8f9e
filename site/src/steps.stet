// A rehearsal's steps, each with its outcome and its buttons.
import ./play/rehearsing
import ./play/replaying
import ./presses { is_repeat_click }
import ./rehearsal { Outcome, Rehearsal }
import ./words

pub view StepList(rehearsal: Rehearsal) {
  <ol aria-label="Steps">
    for index, step in rehearsal.steps key index {
      outcome = rehearsal.outcome(index)
      <li
        class.blocked={outcome is :blocked(_)}
        class.unreached={outcome is :not_reached}
        class.changing={rehearsing.changing == index}
      >
        <span class="step">"{index + 1}. {words.step_text(step)}"</span>
        <span class="outcome">{outcome_text(outcome, rehearsal)}</span>
        <StepButtons rehearsal={rehearsal} index={index}/>
      </li>
    }
  </ol>
}

view StepButtons(rehearsal: Rehearsal, index: Int) {
  live last = rehearsal.steps.size - 1

  // The focus goes with the step, so that the next press moves the same one.
  fn move_to(to: Int) {
    rehearsing.swap_with_next(min(index, to))
    goes_on_earlier = to == @last or 0 < to < index
    Window.focus(if goes_on_earlier { "earlier-{to}" } else { "later-{to}" })
  }

  <div class="actions">
    <button
      id="earlier-{index}"
      class="ghost"
      aria-label="Move step {index + 1} earlier"
      disabled={index == 0}
      on.click={move_to(index - 1)}
    >
      "Earlier"
    </button>
    <button
      id="later-{index}"
      class="ghost"
      aria-label="Move step {index + 1} later"
      disabled={index == @last}
      on.click={move_to(index + 1)}
    >
      "Later"
    </button>
    <button
      class="ghost"
      aria-label="Change step {index + 1}"
      aria-pressed={rehearsing.changing == index}
      disabled={not rehearsal.can_change(index)}
      on.click={rehearsing.change_step(index)}
    >
      "Change"
    </button>
    // The next step slides under the pointer, and a double click mustn't take that too.
    <button
      class="ghost"
      aria-label="Remove step {index + 1}"
      on.click={if not is_repeat_click(event) { rehearsing.remove_step(index) }}
    >
      "Remove"
    </button>
    <button
      class="ghost"
      aria-label="Replay step {index + 1}"
      disabled={index >= rehearsal.reach()}
      on.click={replaying.start(:step(index))}
    >
      "Replay"
    </button>
  </div>
}

fn outcome_text(outcome: Outcome, rehearsal: Rehearsal) -> Text {
  match outcome {
    :runs(round) => words.in_place(rehearsal.real.mystery.count_placed(round.after))
    :blocked(prop) => "Blocked by the {prop.name}"
    :not_reached => "Not reached"
  }
}
