import ./board { Board }
import ./desk { Desk }
import ./dossier { Brief, Suspects }
import ./game
import ./replay { Notebook, Replay }
import ./verdict { Verdict }

view Page() {
  <div class="dark page">
    <header><h1>"Musical Chairs " <i>"for"</i> " Suspects"</h1></header>
    <main>
      <div class="brief"><Brief/></div>
      <div class="picture"><Board/></div>
      <div class="suspects"><Suspects/></div>
      <div class="moves">
        if game.phase is :replay(number, round, seated) {
          <Replay number={number} round={round} seated={seated}/>
        } else if game.case.thief() is some(thief) {
          <Verdict thief={thief}/>
        } else {
          <Desk/>
        }
      </div>
      <div class="notes"><Notebook/></div>
    </main>
  </div>
}
