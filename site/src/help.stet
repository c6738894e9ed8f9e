// The rules, in brief and in full.
import widgets/dialog
import widgets/shortcuts
import ./keys

// This stands in for the notebook until there's a move to put in it.
pub view Reminder() {
  <ul class="reminder">
    <li>"Each " <b>"plate"</b> " shows who sat there on the night."</li>
    <li>
      "In the dark all six stand, then sit down "
      <b>"by rank"</b>
      ", each in the free chair that best fits their habit."
    </li>
    <li>"Ties go " <b>"clockwise"</b> ", starting with their own chair."</li>
  </ul>
}

pub view Help(on.close) {
  <dialog.Dialog aria-label="How to play" class="help" on.close={on.close()}>
    <header>
      <h2>"How to play"</h2>
      <button class="ghost" on.click={on.close()}>"Close"</button>
    </header>
    <p>
      "A necklace vanished at dinner. Each plate shows who sat there that night. Get all six suspects "
      "back in those chairs, in as few blackouts as you can, and the thief will be beside the jewel case."
    </p>
    <ol>
      <li>
        <b>"Make one move."</b>
        " Take any chair, even a suspect’s, or move one object to an empty place. You may also stay put."
      </li>
      <li>
        <b>"Put the lights out."</b>
        " Every suspect stands up, so every chair but yours is free."
      </li>
      <li>
        <b>"They sit down in order of rank,"</b>
        " each in the free chair that’s nearest to what they like, or farthest from what they avoid. "
        "Distance is counted in places round the table. "
        "Someone who is still standing counts as being at their last chair."
      </li>
      <li>
        <b>"Ties go clockwise."</b>
        " Of two equal chairs, a suspect takes the first going clockwise, starting with their own."
      </li>
    </ol>
    <p>
      "Surprised? " <b>"Replay"</b> " shows the reason for every choice, with the lights on. "
      "Undo and hints are free. Par is the fewest blackouts possible, and earns three stars."
    </p>
    <h3>"Rehearsing"</h3>
    <p>
      <b>"Rehearse"</b> " lets you work out a scheme with the lights on, where nothing counts. "
      "Plan a move as usual, and " <b>"Try it"</b> " adds it as a step and shows the outcome. "
      "You can have eight steps, and move, change, remove or replay them. Undo removes the last. "
      "A step is blocked if it would put an object where one stands."
    </p>
    <p>
      <b>"Play it"</b> " makes real blackouts of the steps that run, so long as none is blocked. "
      <b>"Leave"</b> " goes back to the real game, and keeps your steps for later."
    </p>
    <div class="wide-only">
      <h3>"Keys"</h3>
      <p>
        <kbd>"1"</kbd>
        " to "
        <kbd>"8"</kbd>
        " take that chair, or put down there what you’ve picked up."
      </p>
      <shortcuts.Sheet class="keys" commands={keys.commands}/>
    </div>
  </dialog.Dialog>
}
