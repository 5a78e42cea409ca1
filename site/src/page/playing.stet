// The screen on which the tale is played.
import icons { Icon }
import ../story/lines { lines_at }
import ./finale { Finale, OpenAgain }
import ./modal
import ./narrator { Narrator }
import ./play
import ./screen { Screen }
import ./turns { Listening, Speaking }

pub view Playing() {
  <Screen
    script={play.tale.script}
    heard={play.tale.heard}
    position={play.position}
    tale={play.tale}
    tools={StartOver}
    narrator={Narrator}
    way_out={OpenAgain}
    on.travel={play.travel(value)}
    on.pick={play.say(lines_at(play.tale.beat)[value])}
  >
    if play.tale.is_closed {
      <Finale/>
    } else if play.tale.is_speaking() {
      <Speaking/>
    } else {
      <Listening exchange={play.tale.exchange()}/>
    }
  </Screen>
}

view StartOver() {
  <button class="ghost" aria-label="Start over" on.click={await offer_to_start_over()}>
    <Icon name={icons.rotate_ccw}/><span class="wide-only">"Start over"</span>
  </button>
}

fn offer_to_start_over() {
  detail = "Your lines, and all that you’ve learned about the two of them, will be forgotten. Your shelf stays."
  if await modal.confirm("Start over?", detail: detail, accept: "Forget it all") {
    play.start_over()
  }
}
