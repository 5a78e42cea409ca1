// The small signs that the desk and the record share.
import icons { Icon }
import ../art/keepsakes { Keepsake }
import ../rules/hearing { Exchange }
import ../story/people { Memory }

pub view Medal(memory: Memory) {
  <svg class="drawing medal" viewBox="-33 -33 66 66" aria-hidden="true">
    <Keepsake memory={memory}/>
  </svg>
}

// Says what an exchange does, if the player has been on the other end of it.
pub view KnownEffect(exchange: Exchange, heard: [Exchange]) {
  live listener = exchange.listener()

  if not heard.has(exchange) {
    <small class="effect">"Not yet heard from {@listener.their} side"</small>
    return
  }

  match exchange.effect() {
    :hurts(memory) => <small class="effect hurt">
      <Icon name={icons.zap}/>"Hurts {@listener.person}: {memory.title.lower_ascii()}"
    </small>
    :eases(memory) => <small class="effect eased">
      <Icon name={icons.sun}/>"Eases {@listener.person}: {memory.title.lower_ascii()}"
    </small>
    :passes => <small class="effect"><Icon name={icons.wind}/>"Passes {@listener.person} by"</small>
  }
}
