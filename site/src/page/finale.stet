// What the desk shows once the ring has closed.
import icons { Icon }
import ../art/bowl { EndingBowl }
import ../rules/ending { ending_of }
import ./play

pub view Finale(on.print) {
  live ending = ending_of(play.tale.script)

  // However the page was scrolled, this shows the ending and as much of the ring as fits.
  task come_into_view {
    Window.scroll("html", 0, 0)
    Window.scroll_into_view("desk")
  }

  <header>
    <svg class="drawing ending-{@ending.name}" viewBox="-50 -72 100 100" aria-hidden="true">
      <circle class="glow" cy="-22" r="50"/>
      <EndingBowl ending={@ending}/>
    </svg>
    <p class="laps">"Closed after {play.tale.lap()} laps"</p>
    <h2>{@ending.title}</h2>
  </header>
  <p class="epilogue">{@ending.epilogue()}</p>
  if @ending == :truce {
    <p class="aside">"There’s also a way round that eases all six memories."</p>
  } else if not @ending.is_livable {
    <p class="aside">"It could still go another way."</p>
  }
  <div class="row">
    <button class="primary" on.click={on.print()}>
      <Icon name={icons.scissors}/>"Print the ring"
    </button>
    <button on.click={play.reopen()}>"Open it again"</button>
  </div>
}
