import icons { Icon }
import site
import ./board { Board }
import ./casebook { Casebook }
import ./desk { Desk }
import ./dossier { Brief, Suspects }
import ./game
import ./replay { Notebook, Replay }
import ./verdict { Verdict }

const config = site.Config { base: "./" }

view Page() {
  var shows_casebook = false

  <div class="dark page">
    <header>
      <h1>"Musical Chairs " <i>"for"</i> " Suspects"</h1>
      <button class="ghost" aria-label="Casebook" on.click={@shows_casebook = true}>
        <Icon name={icons.book_open}/>
        <span class="wide-only">"Casebook"</span>
      </button>
    </header>
    <main>
      <div class="brief"><Brief/></div>
      <div class="picture"><Board/></div>
      <div class="suspects"><Suspects/></div>
      <div class="moves">
        if game.phase is :replay(number, round, seated) {
          <Replay number={number} round={round} seated={seated}/>
        } else if game.case.thief() is some(thief) {
          <Verdict thief={thief}/>
        } else {
          <Desk/>
        }
      </div>
      <div class="notes"><Notebook/></div>
    </main>
    if @shows_casebook { <Casebook on.close={@shows_casebook = false}/> }
  </div>
}
