// The page: the picture on one side, and the case and the controls on the other.
import icons { Icon }
import site
import widgets/toasts
import widgets/tooltips
import ./board { Board }
import ./casebook { Casebook }
import ./desk { Desk }
import ./dossier { Brief, Suspects }
import ./help { Help, Reminder }
import ./keys
import ./play/game

// Nothing calls this one, but its tasks only run if it's imported.
import ./play/other_tabs
import ./play/rehearsing
import ./play/replaying
import ./replay { Notebook, ReplayDesk }
import ./sound
import ./steps { StepList }
import ./verdict { Verdict }

const config = site.Config { base: "./" }

view Page() {
  var shows_casebook = false
  var shows_help = false

  // On a small screen, the button that begins either of these may be far below the table.
  task bring_back_the_table {
    restart on replaying.current, rehearsing.changing

    if not replaying.is_open and rehearsing.changing is none { return }
    Window.scroll_into_view("picture")
    Window.scroll_into_view("desk")
  }

  <div class="dark page" class.rehearsing={rehearsing.is_open} on.keydown={keys.press(event)}>
    <Masthead on.casebook={@shows_casebook = true} on.help={@shows_help = true}/>
    <main>
      <div class="brief"><Brief/></div>
      <div id="picture" class="picture"><Board/></div>
      <div class="suspects"><Suspects/></div>
      <div class="moves">
        if replaying.current is some(replay) {
          <ReplayDesk replay={replay}/>
        } else if game.inquiry.thief() is some(thief) {
          <Verdict thief={thief}/>
        } else {
          <Desk/>
        }
        if rehearsing.rehearsal is some(rehearsal) { <StepList rehearsal={rehearsal}/> }
      </div>
      <div class="notes">
        if game.inquiry.rounds.is_empty() { <Reminder/> } else { <Notebook/> }
      </div>
    </main>
    <tooltips.Tooltips popup_class="tooltip"/>
    <toasts.ToastList/>
    if @shows_help { <Help on.close={@shows_help = false}/> }
    if @shows_casebook { <Casebook on.close={@shows_casebook = false}/> }
  </div>
}

view Masthead(on.casebook, on.help) {
  <header>
    <h1>"Musical Chairs " <i>"for"</i> " Suspects"</h1>
    <p class="tagline">"Seat them as they sat that night, and find the thief."</p>
    <button class="ghost" aria-label="Casebook" on.click={on.casebook()}>
      <Icon name={icons.book_open}/>
      <span class="wide-only">"Casebook"</span>
    </button>
    <button class="ghost" aria-label="How to play" on.click={on.help()}>
      <Icon name={icons.circle_help}/>
      <span class="wide-only">"How to play"</span>
    </button>
    <button
      class="ghost"
      aria-label="Sound"
      aria-pressed={sound.is_on}
      data-tip={if sound.is_on { "Turn the sound off" } else { "Turn the sound on" }}
      on.click={sound.toggle()}
    >
      if sound.is_on { <Icon name={icons.volume_2}/> } else { <Icon name={icons.volume_x}/> }
    </button>
  </header>
}
