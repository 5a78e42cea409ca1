import ./page/desk { Desk }
import ./page/narrator { Narrator }
import ./page/play
import ./page/stage { Stage }

view Page() {
  <div class="dark room side-{play.side.name}">
    <header class="masthead"><h1>"The One-Sided Quarrel"</h1></header>
    <main>
      <div class="table">
        <div><Stage/><Narrator/></div>
        <Desk/>
      </div>
    </main>
  </div>
}
