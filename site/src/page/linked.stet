// What a ring's link opens.
import ../art/props { Letter }
import ../rules/code { script_in }
import ../rules/script { Script }
import ./link
import ./reading { Reading }
import ./room { Room }
import ./shelving

pub view Linked(code: Str) {
  if script_in(code) is some(script) { <LinkedRing script={script}/> } else { <NoRing/> }
}

view LinkedRing(script: Script) {
  // This is settled as the link opens, so a ring that's removed while it's being read stays open.
  var is_shown = shelving.shelf.has(script)

  // The browser may keep the page as it is, and bring it back without loading it.
  task ask_again_after_leaving {
    loop {
      await Window.wait_for(["pagehide"])
      @is_shown = shelving.shelf.has(script)
    }
  }

  if @is_shown { <Reading script={script}/> } else { <Gift on.read={@is_shown = true}/> }
}

// This isn't given the ring. The shelf is left out, since its rings may have the same lines.
view Gift(on.read) {
  <Room side={:potter} offers_shelf={false}>
    <main class="doorstep">
      <svg class="drawing" viewBox="-30 -39 60 42" aria-hidden="true"><Letter/></svg>
      <h2 tabindex="-1" autofocus>"This ring gives away what they never say."</h2>
      <p>
        "Someone has sent you a finished conversation. You could find your own before you look."
      </p>
      <div class="row">
        <button on.click={on.read()}>"Read it"</button>
        <button class="primary" on.click={link.leave()}>"Play first"</button>
      </div>
    </main>
  </Room>
}

view NoRing() {
  <Room side={:potter}>
    <main class="doorstep">
      <h2 tabindex="-1" autofocus>"This link doesn’t hold a ring."</h2>
      <p>"Part of it may have been lost when it was copied."</p>
      <button class="primary" on.click={link.leave()}>"Back to my tale"</button>
    </main>
  </Room>
}
