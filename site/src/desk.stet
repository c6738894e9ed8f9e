// What to do next, and the buttons to do it with.
import icons { Drawing, Icon }
import ./play/darkness
import ./play/game
import ./play/planning
import ./play/rehearsing
import ./play/replaying
import ./play/undoing
import ./presses { is_repeat_click }
import ./rehearsal { Rehearsal }
import ./words

data Label { icon: Drawing, text: Text }

// Once the steps would solve the case, all that's left is to play them, so it's the main button.
type PlayIt = absent | disabled | enabled | main

// All that differs between the real game's desk and a rehearsal's.
data Face {
  name: Text,
  idle_prompt: Text,
  go_ahead: Label,
  door: Label,
  play_it: PlayIt,
  has_start_over: Bool,
}

fn real_face() -> Face {
  Face {
    name: "Your move",
    idle_prompt: real_prompt(),
    go_ahead: Label { icon: icons.lightbulb_off, text: "Lights out" },
    door: Label { icon: icons.drama, text: "Rehearse" },
    play_it: :absent,
    has_start_over: true,
  }
}

fn rehearsal_face(rehearsal: Rehearsal) -> Face {
  Face {
    name: "Rehearsal",
    idle_prompt: rehearsal_prompt(rehearsal),
    go_ahead: Label { icon: icons.footprints, text: "Try it" },
    door: Label { icon: icons.log_out, text: "Leave" },
    play_it: if game.on_show.is_solved() {
      :main
    } else if rehearsal.can_play() {
      :enabled
    } else {
      :disabled
    },
    has_start_over: false,
  }
}

// One view draws both faces, so that its buttons keep the focus as a rehearsal opens or closes, and
// a double click on the door can't hit another.
pub view Desk() {
  live face = if rehearsing.rehearsal is some(rehearsal) {
    rehearsal_face(rehearsal)
  } else {
    real_face()
  }

  <section id="desk" class="desk" aria-label={@face.name}>
    <p class="prompt" role="status">{busy_prompt() else @face.idle_prompt}</p>
    <div class="choices">
      <button
        class.primary={@face.play_it != :main}
        disabled={not planning.can_go_ahead}
        on.click={planning.go_ahead()}
      >
        <Icon name={@face.go_ahead.icon}/>
        {@face.go_ahead.text}
      </button>
      if @face.play_it != :absent {
        // A double click on Change may scroll this under the pointer, between its halves.
        <button
          class={if @face.play_it == :main { "primary" } else { "play" }}
          disabled={@face.play_it == :disabled}
          on.click={if not is_repeat_click(event) { rehearsing.play() }}
        >
          <Icon name={icons.lightbulb_off}/>
          "Play it"
        </button>
      }
      <button class="door" disabled={darkness.has_fallen} on.click={rehearsing.open_or_leave()}>
        <Icon name={@face.door.icon}/>
        {@face.door.text}
      </button>
    </div>
    <div class="tools">
      <button id="replay" disabled={not replaying.can_start} on.click={replaying.start_latest()}>
        <Icon name={icons.eye}/>
        "Replay"
      </button>
      // There's no redo, so a double click takes back just one thing.
      <button
        disabled={not undoing.can_undo}
        on.click={if not is_repeat_click(event) { undoing.undo() }}
      >
        <Icon name={icons.undo_2}/>
        "Undo"
      </button>
      if @face.has_start_over {
        <button disabled={not undoing.can_start_over} on.click={undoing.start_over()}>
          <Icon name={icons.rotate_ccw}/>
          "Start over"
        </button>
      }
      <button disabled={not planning.can_get_hint} on.click={planning.ask_for_hint()}>
        <Icon name={icons.search}/>
        if planning.hint?.move is none { "Hint" } else { "Show me" }
      </button>
    </div>
    <div class="advice" aria-live="polite">
      if planning.hint is some(hint) { <p class="hint">{hint.text}</p> }
    </div>
  </section>
}

// In either desk, whatever is under way comes before the idle prompt.
fn busy_prompt() -> Text? {
  if darkness.has_fallen { return "Chairs scrape in the dark…" }
  if planning.held is some(prop) { return "Choose an empty place for the {prop.name}." }
  if planning.plan is some(move) { return "Your plan: {words.move_text(move, planning.setup)}." }
  none
}

fn real_prompt() -> Text {
  if undoing.offer is some(erased) {
    return "Started over. Undo brings back {words.blackouts(erased.rounds.size)}."
  }

  latest = game.inquiry.rounds.last() else return "Take any chair, or move one object on the table."
  placed = game.inquiry.mystery.count_placed(latest.after)
  "{words.in_place(placed)}. Take a chair, move an object or stay put."
}

fn rehearsal_prompt(rehearsal: Rehearsal) -> Text {
  if rehearsing.changing is some(index) {
    return "Change step {index + 1}: plan a move, or stay put, and try it."
  }

  imagined = rehearsal.imagined
  if imagined.is_solved() {
    return "That would do it, in {words.blackouts(imagined.rounds.size)}."
  }

  if rehearsal.is_blocked() {
    return "Step {rehearsal.reach() + 1} is blocked. Change, move or remove it."
  }

  if not rehearsal.can_add() {
    return "There’s no room for more steps. Change or remove one."
  }

  if rehearsal.steps.is_empty() { return "Nothing counts here. Plan a move, and try it." }
  "Plan step {rehearsal.steps.size + 1}, or stay put, and try it."
}
