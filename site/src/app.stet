import ./board { Board }
import ./desk { Desk }

view Page() {
  <div class="dark page">
    <header><h1>"Musical Chairs " <i>"for"</i> " Suspects"</h1></header>
    <main>
      <div class="picture"><Board/></div>
      <div class="moves"><Desk/></div>
    </main>
  </div>
}
