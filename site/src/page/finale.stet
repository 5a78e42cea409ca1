// What the desk shows of a closed ring.
import icons { Icon }
import ../art/bowl { EndingBowl }
import ../rules/ending { Ending, ending_of }
import ../rules/script { Script }
import ./copy_link { CopyLink }
import ./link
import ./play
import ./shelving

pub view Finale() {
  live ending = ending_of(play.tale.script)

  <Outcome ending={@ending} caption="Closed after {play.tale.lap()} laps"/>
  if @ending == :truce {
    <p class="aside">"There’s also a way round that eases all six memories."</p>
  } else if not @ending.is_livable {
    <p class="aside">"It could still go another way."</p>
  }
}

pub view ReadingFinale(script: Script) {
  live caption: Text = match shelving.shelf.rings.first_where(ring => ring.script == script) {
    some(ring) => "Closed after {ring.laps} laps"
    none => "A gift"
  }

  <Outcome ending={ending_of(script)} caption={@caption}/>
}

view Outcome(ending: Ending, caption: Str) {
  // However the page was scrolled, this shows the ending and as much of the ring as fits.
  task come_into_view {
    Window.scroll("html", 0, 0)
    Window.scroll_into_view("desk")
  }

  <header>
    <svg class="drawing ending-{ending.name}" viewBox="-50 -72 100 100" aria-hidden="true">
      <circle class="glow" cy="-22" r="50"/>
      <EndingBowl ending={ending}/>
    </svg>
    <p class="laps">{caption}</p>
    <h2>{ending.title}</h2>
  </header>
  <p class="epilogue">{ending.epilogue()}</p>
}

pub view Offers(script: Script, children: view(), on.print) {
  <div class="offers">
    <button class="primary" on.click={on.print()}>
      <Icon name={icons.scissors}/>"Print the ring"
    </button>
    <CopyLink class="copy" script={script}/>
    children()
  </div>
}

pub view OpenAgain() { <button on.click={play.reopen()}>"Open it again"</button> }

pub view BackToTale() { <button on.click={link.leave()}>"Back to my tale"</button> }
