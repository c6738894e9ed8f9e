// What to do next, and the buttons to do it with.
import icons { Icon }
import ./game
import ./words

pub view Desk() {
  <section class="desk" aria-label="Your move">
    <p role="status">{prompt()}</p>
    <div class="buttons">
      <button
        class="primary"
        disabled={not game.can_plan or game.held is not none}
        on.click={game.lights_out()}
      >
        <Icon name={icons.lightbulb_off}/>
        "Lights out"
      </button>
      <button
        disabled={game.is_dark or game.case.rounds.is_empty()}
        on.click={game.replay_latest()}
      >
        <Icon name={icons.eye}/>
        "Replay"
      </button>
      <button disabled={game.is_dark or game.case.rounds.is_empty()} on.click={game.undo()}>
        <Icon name={icons.undo_2}/>
        "Undo"
      </button>
    </div>
  </section>
}

fn prompt() -> Text {
  if game.is_dark { return "Chairs scrape in the dark…" }
  if game.held is some(prop) { return "Choose an empty place for the {prop.name}." }
  if game.plan is some(move) { return "Your plan: {words.move_text(move, game.setup)}." }
  "Take any chair, or move one object. Or just stay where you are."
}
