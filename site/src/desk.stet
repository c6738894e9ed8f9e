// What to do next, and the buttons to do it with.
import icons { Icon }
import ./play/darkness
import ./play/game
import ./play/planning
import ./play/rehearsing
import ./play/replaying
import ./play/undoing
import ./rehearsal { Rehearsal }
import ./words

pub view Desk() {
  // Once the steps would solve the case, all that's left is to play them.
  live would_do_it = rehearsing.is_open and game.on_show.is_solved()

  <section
    id="desk"
    class="desk"
    aria-label={if rehearsing.is_open { "Rehearsal" } else { "Your move" }}
  >
    <p class="prompt" role="status">{prompt()}</p>
    <div class="choices">
      <button
        class.primary={not @would_do_it}
        disabled={not planning.can_go_ahead}
        on.click={planning.go_ahead()}
      >
        if rehearsing.is_open {
          <Icon name={icons.footprints}/>
          "Try it"
        } else {
          <Icon name={icons.lightbulb_off}/>
          "Lights out"
        }
      </button>
      if rehearsing.rehearsal is some(rehearsal) {
        // Change may scroll this under the pointer, so the second half of a double click is
        // ignored.
        <button
          class={if @would_do_it { "primary" } else { "play" }}
          disabled={not rehearsal.can_play()}
          on.click={if event.click_count < 2 { rehearsing.play() }}
        >
          <Icon name={icons.lightbulb_off}/>
          "Play it"
        </button>
      }
      // It's one button both ways, so it keeps the focus, and a double click can't hit another.
      <button
        class="door"
        disabled={darkness.has_fallen}
        on.click={if rehearsing.is_open { rehearsing.leave() } else { rehearsing.open() }}
      >
        if rehearsing.is_open {
          <Icon name={icons.log_out}/>
          "Leave"
        } else {
          <Icon name={icons.drama}/>
          "Rehearse"
        }
      </button>
    </div>
    <div class="tools">
      <button id="replay" disabled={not replaying.can_start} on.click={replaying.start_latest()}>
        <Icon name={icons.eye}/>
        "Replay"
      </button>
      // There's no redo, so a double click takes back just one thing.
      <button disabled={not undoing.can_undo} on.click={if event.click_count < 2 { undoing.undo() }}>
        <Icon name={icons.undo_2}/>
        "Undo"
      </button>
      if not rehearsing.is_open {
        <button disabled={not undoing.can_start_over} on.click={undoing.start_over()}>
          <Icon name={icons.rotate_ccw}/>
          "Start over"
        </button>
      }
      <button disabled={not planning.can_get_hint} on.click={planning.ask_for_hint()}>
        <Icon name={icons.search}/>
        if planning.hint?.move is none { "Hint" } else { "Show me" }
      </button>
    </div>
    <div class="advice" aria-live="polite">
      if planning.hint is some(hint) { <p class="hint">{hint.text}</p> }
    </div>
  </section>
}

fn prompt() -> Text {
  if darkness.has_fallen { return "Chairs scrape in the dark…" }
  if planning.held is some(prop) { return "Choose an empty place for the {prop.name}." }
  if planning.plan is some(move) { return "Your plan: {words.move_text(move, planning.setup)}." }
  if rehearsing.rehearsal is some(rehearsal) { return rehearsal_prompt(rehearsal) }
  if undoing.offer is some(erased) {
    return "Started over. Undo brings back {words.blackouts(erased.rounds.size)}."
  }

  latest = game.inquiry.rounds.last() else return "Take any chair, or move one object on the table."
  placed = game.inquiry.mystery.count_placed(latest.after)
  "{words.in_place(placed)}. Take a chair, move an object or stay put."
}

fn rehearsal_prompt(rehearsal: Rehearsal) -> Text {
  if rehearsing.changing is some(index) {
    return "Change step {index + 1}: plan a move, or stay put, and try it."
  }

  imagined = rehearsal.imagined
  if imagined.is_solved() {
    return "That would do it, in {words.blackouts(imagined.rounds.size)}."
  }

  if rehearsal.is_blocked() {
    return "Step {rehearsal.reach() + 1} is blocked. Change, move or remove it."
  }

  if not rehearsal.can_add() {
    return "There’s no room for more steps. Change or remove one."
  }

  if rehearsal.steps.is_empty() { return "Nothing counts here. Plan a move, and try it." }
  "Plan step {rehearsal.steps.size + 1}, or stay put, and try it."
}
