// The end of a case: who did it, and how well the player did.
import icons { Icon }
import router
import ./mystery { Stars, most_stars }
import ./party { Suspect }
import ./play/game
import ./play/replaying
import ./play/undoing
import ./progress
import ./words

pub view Verdict(thief: Suspect) {
  live mystery = game.inquiry.mystery
  live count = game.inquiry.rounds.size

  <section class="desk verdict" aria-label="The verdict">
    <div role="status">
      <h3>"It was the {thief.title}!"</h3>
      <p class="evidence">
        "Now the butler remembers: the jewel case stood at {words.chair_name(@mystery.jewel_case())}."
      </p>
      <blockquote>"“{@mystery.confession}”"</blockquote>
    </div>
    <p class="score">
      <StarRow stars={game.inquiry.stars()}/>
      if @count == @mystery.par {
        "Solved in {words.blackouts(@count)}. Nobody could do it in fewer."
      } else {
        "Solved in {words.blackouts(@count)}. It can be done in {@mystery.par}."
      }
    </p>
    <div class="buttons">
      <button class="primary" on.click={router.push("?case={progress.number_after(game.number)}")}>
        "Next case"
      </button>
      <button id="replay" on.click={replaying.start_latest()}>
        <Icon name={icons.eye}/> "Replay"
      </button>
      <button on.click={undoing.start_over()}><Icon name={icons.rotate_ccw}/> "Play again"</button>
    </div>
  </section>
}

pub view StarRow(stars: Stars) {
  <span class="stars" role="img" aria-label="{stars} of {most_stars} stars">
    for star in 1..=most_stars {
      if star <= stars { <span class="earned">"★"</span> } else { <span>"☆"</span> }
    }
  </span>
}
