import ./board { Board }
import ./desk { Desk }
import ./dossier { Brief, Suspects }
import ./game
import ./verdict { Verdict }

view Page() {
  <div class="dark page">
    <header><h1>"Musical Chairs " <i>"for"</i> " Suspects"</h1></header>
    <main>
      <div class="brief"><Brief/></div>
      <div class="picture"><Board/></div>
      <div class="suspects"><Suspects/></div>
      <div class="moves">
        if game.case.thief() is some(thief) { <Verdict thief={thief}/> } else { <Desk/> }
      </div>
    </main>
  </div>
}
