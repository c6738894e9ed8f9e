// What to do next, and the buttons to do it with.
import icons { Icon }
import ./game
import ./party { suspect_count }
import ./words

pub view Desk() {
  <section class="desk" aria-label="Your move">
    <p class="prompt" role="status">{prompt()}</p>
    <button class="primary" disabled={not game.can_start_blackout} on.click={game.lights_out()}>
      <Icon name={icons.lightbulb_off}/>
      "Lights out"
    </button>
    <div class="tools">
      <button id="replay" disabled={not game.can_look_back} on.click={game.replay_latest()}>
        <Icon name={icons.eye}/>
        "Replay"
      </button>
      <button disabled={not game.can_undo} on.click={game.undo()}>
        <Icon name={icons.undo_2}/>
        "Undo"
      </button>
      <button disabled={not game.can_look_back} on.click={game.start_over()}>
        <Icon name={icons.rotate_ccw}/>
        "Start over"
      </button>
      <button disabled={not game.can_plan} on.click={game.ask_for_hint()}>
        <Icon name={icons.search}/>
        if game.hint?.move is none { "Hint" } else { "Show me" }
      </button>
    </div>
    <div class="advice" aria-live="polite">
      if game.hint is some(hint) { <p class="hint">{hint.text}</p> }
    </div>
  </section>
}

fn prompt() -> Text {
  if game.is_dark { return "Chairs scrape in the dark…" }
  if game.held is some(prop) { return "Choose an empty place for the {prop.name}." }
  if game.plan is some(move) { return "Your plan: {words.move_text(move, game.setup)}." }
  if game.offer is some(erased) {
    return "Started over. Undo brings back {words.blackouts(erased.rounds.size)}."
  }

  latest = game.case.rounds.last() else return "Take any chair, or move one object on the table."
  placed = game.case.mystery.count_placed(latest.after)
  "{placed} of {suspect_count} in place. Take a chair, move an object or stay put."
}
