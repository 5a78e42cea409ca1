// The dialog that shows the shelf. Each ending has a bay, and each ring is a bowl with a label.
import icons { Icon }
import ../art/bowl { EndingBowl }
import ../rules/ending { Ending }
import ../rules/script { Script }
import ../rules/shelf { Kept, is_closed_on, places }
import ../story/lines { speaker_at }
import ./copy_link { CopyLink }
import ./link
import ./modal { Modal }
import ./play
import ./shelving

pub view Cabinet(on.close) {
  <Modal class="cabinet" aria-label="Shelf" on.close={on.close()}>
    <header>
      <hgroup>
        <h2 tabindex="-1" autofocus>"Shelf"</h2>
        <p class="found">"Endings found: {shelving.shelf.endings_found()} of {places.size}"</p>
      </hgroup>
      <button on.click={on.close()}><Icon name={icons.x}/>"Close"</button>
    </header>
    if shelving.has_notice { <SetAside/> }
    if shelving.shelf.rings.is_empty() {
      <p class="hint">"Each ring that you close will be kept here."</p>
    }

    // This takes the focus from a ring that's removed, so that keys don't reach the tale behind.
    <div class="bays" tabindex="-1">
      for ending in places { <Bay ending={ending}/> }
    </div>
  </Modal>
}

view SetAside() {
  task mark_as_seen { shelving.see_notice() }

  <p class="set-aside" role="alert">
    "Your saved shelf couldn’t be read, so it has been set aside."
  </p>
}

view Bay(ending: Ending) {
  live rings = shelving.shelf.group(ending)

  if @rings.is_empty() {
    <div class="bay vacant">
      <div class="plank">
        <svg viewBox="-50 -48 100 48" role="img" aria-label="An ending that you haven’t found">
          <path d="M -36 -36 q 2 25 23 30 v 5 h 26 v -5 q 21 -5 23 -30 z"/>
        </svg>
      </div>
    </div>
    return
  }

  <section class="bay">
    <div class="plaque"><h3>{ending.title}</h3><p>{ending.epilogue()}</p></div>
    <ul>
      for ring in @rings key ring.script.lines { <Pot ring={ring} ending={ending}/> }
    </ul>
  </section>
}

view Pot(ring: Kept, ending: Ending) {
  live is_in_use = is_closed_on(play.tale, ring.script)

  <li class="pot">
    <div class="plank">
      <svg class="drawing" viewBox="-50 -48 100 48" aria-hidden="true">
        <EndingBowl ending={ending}/>
      </svg>
    </div>
    <div class="tag">
      <h4>"Closed after {ring.laps} laps"</h4>
      <ol>
        for line in ring.script.lines {
          speaker = speaker_at(line.beat)
          <li class={speaker.name}>
            <span class="sr-only">"{speaker.person}: "</span>
            <span class="words">{line.words}</span>
          </li>
        }
      </ol>
      <div class="actions">
        <button on.click={link.open(ring.script)}>"Read"</button>
        <CopyLink class="copy" script={ring.script}/>
        <button disabled={@is_in_use} on.click={await offer_to_remove(ring.script)}>
          "Remove"
        </button>
      </div>
      if @is_in_use { <p class="in-use">"Your tale is closed on this ring."</p> }
    </div>
  </li>
}

fn offer_to_remove(script: Script) {
  if await modal.confirm(
    "Remove this ring?",
    detail: "It will only come back to your shelf if you close it again.",
    accept: "Remove it",
  ) {
    shelving.remove(script)
  }
}
