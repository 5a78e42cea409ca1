import icons { Icon }
import widgets/dialog
import ./page/desk { Desk }
import ./page/narrator { Narrator }
import ./page/play
import ./page/stage { Stage }

view Page() {
  <div class="dark room side-{play.side.name}">
    <Masthead/>
    <main>
      <div class="table">
        <div><Stage/><Narrator/></div>
        <Desk/>
      </div>
    </main>
    <dialog.ConfirmDialog/>
  </div>
}

view Masthead() {
  <header class="masthead">
    <h1>"The One-Sided Quarrel"</h1>
    <button class="ghost" aria-label="Start over" on.click={await offer_to_start_over()}>
      <Icon name={icons.rotate_ccw}/><span class="wide-only">"Start over"</span>
    </button>
  </header>
}

fn offer_to_start_over() {
  detail = "Your lines, and all that you’ve learned about the two of them, will be forgotten."
  if await dialog.confirm(
    "Start over?",
    detail: detail,
    accept: "Forget it all",
    is_destructive: true,
  ) {
    play.start_over()
  }
}
