// The list of cases to choose from.
import widgets/dialog
import ./cold_cases
import ./play/darkness
import ./play/game
import ./progress { CaseNumber }
import ./saved
import ./stories { stories }
import ./verdict { StarRow }

pub view Casebook(on.close) {
  live fresh = saved.so_far.unstarted_cold_case()

  <dialog.Dialog aria-label="Casebook" class="casebook" on.close={on.close()}>
    <header>
      <h2>"Casebook"</h2>
      <button class="ghost" on.click={on.close()}>"Close"</button>
    </header>
    <ol>
      for index, story in stories key index {
        <Entry number={index + 1} title={story.title} par={story.par} on.open={on.close()}/>
      }
    </ol>
    <h3>"Cold cases"</h3>
    <p>
      "There are thousands more, each with new habits. To set a friend the same one, send its address."
    </p>
    <ol>
      for number in saved.so_far.cold_cases() {
        <Entry
          number={number}
          title={cold_cases.title(number)}
          par={cold_cases.par(number)}
          on.open={on.close()}
        />
      }
    </ol>
    <a class="button" href="?case={@fresh}" on.click={on.close()}>"Open a new cold case"</a>
  </dialog.Dialog>
}

view Entry(number: CaseNumber, title: Str, par: Int, on.open) {
  <li>
    <a
      href="?case={number}"
      aria-current={if number == game.number { "page" }}
      on.click={on.open()}
    >
      <span class="name">"{number}. {title}"</span>
      <span class="par">"par {par}"</span>
      <StarRow stars={darkness.stars_shown(number)}/>
    </a>
  </li>
}
