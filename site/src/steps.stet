// A rehearsal's steps, each with its outcome.
import ./rehearsal { Outcome, Rehearsal }
import ./words

pub view StepList(scheme: Rehearsal) {
  <ol aria-label="Steps">
    for index, step in scheme.steps key index {
      outcome = scheme.outcome(index)
      <li class.blocked={outcome is :blocked(_)} class.unreached={outcome is :not_reached}>
        <span class="step">"{index + 1}. {words.step_text(step)}"</span>
        <span class="outcome">{outcome_text(outcome, scheme)}</span>
      </li>
    }
  </ol>
}

fn outcome_text(outcome: Outcome, scheme: Rehearsal) -> Text {
  match outcome {
    :runs(round) => words.in_place(scheme.real.mystery.count_placed(round.after))
    :blocked(prop) => "Blocked by the {prop.name}"
    :not_reached => "Not reached"
  }
}
