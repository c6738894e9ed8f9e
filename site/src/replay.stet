// A blackout played again with the lights on, one suspect at a time.
import icons { Icon }
import ./narration
import ./party { suspect_count }
import ./play/darkness
import ./play/game
import ./play/replaying { Replay }
import ./words

pub view ReplayDesk(replay: Replay) {
  live round = replay.round
  live seated = replay.seated

  <section id="desk" class="desk" aria-label="Replay">
    <p class="caption">
      <span>
        match replay.subject {
          :blackout(index) => "Blackout {index + 1}, with the lights on"
          :step(index) => "Step {index + 1} of the rehearsal"
        }
      </span>
      <span>"{@seated} of {suspect_count} seated"</span>
    </p>
    <div class="account" role="status">
      if replaying.reason is some(reason) {
        old_chair = game.inquiry.mystery.old_chair(reason.suspect)
        <h3>{narration.headline(reason)}</h3>
        <p>{narration.account(reason, @round.after, old_chair)}</p>
      } else {
        <h3>"Everyone stands"</h3>
        <p>
          "Your move was: {words.move_text(@round.move, @round.before.setup)}. "
          "The suspects wait behind their chairs, and any chair but yours is free."
        </p>
      }
    </div>
    <div class="buttons">
      <button disabled={@seated == 0} on.click={replaying.back()}>
        <Icon name={icons.chevron_left}/>
        "Back"
      </button>
      <button class="primary" autofocus on.click={replaying.next()}>
        if @seated == suspect_count { "Finish" } else { "Next" }
      </button>
      <button on.click={replaying.close()}>"Close"</button>
    </div>
  </section>
}

// The moves so far, each of which can be replayed.
pub view Notebook() {
  <ol aria-label="Blackouts so far">
    for index, round in game.inquiry.rounds key index {
      <li>
        <span class="move">"{index + 1}. {words.move_text(round.move, round.before.setup)}"</span>
        <span class="placed">{words.in_place(game.inquiry.mystery.count_placed(round.after))}</span>
        <button
          class="ghost small"
          aria-label="Replay blackout {index + 1}"
          data-tip="Replay with the lights on"
          disabled={darkness.has_fallen}
          on.click={replaying.start(:blackout(index))}
        >
          <Icon name={icons.eye}/>
        </button>
      </li>
    }
  </ol>
}
