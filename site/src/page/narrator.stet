// The words under the ring, which say where the tale has got to.
import ../rules/knowledge { hurt_count, unheard_count }
import ../rules/tale { Tale }
import ./play

const turn_freely = "Turn it as far as you like, either way."

pub view Narrator() {
  <div class="narrator" class.at-start={play.tale.beat == 0}>
    if play.has_begun_anew { <SetAside/> }
    <p class="narration">{narration(play.tale)}</p>
    <p class="closing">{closing_note(play.tale)}</p>
  </div>
}

pub view ReadingNarrator() {
  <div class="narrator at-start">
    <p class="narration">"You’re reading a closed ring. Your tale can wait."</p>
    <p class="closing">{turn_freely}</p>
  </div>
}

view SetAside() {
  // After a reload, the browser scrolls back to where it was, at some point before it has loaded.
  task come_into_view {
    loop {
      _ = await Window.next_frame()
      Window.scroll("html", 0, 0)
      await Window.wait_for(["load"])
    }
  }

  <p class="set-aside" role="alert">"Your saved tale couldn’t be read, so a new one has begun."</p>
}

fn narration(tale: Tale) -> Text {
  if tale.is_closed {
    return "The ring is closed. It has only one side, and no last panel."
  }

  match tale.lap() {
    0 => "After seven years, Berit’s apprentice is leaving for the tile works in the city. The same quarrel has been going round all morning. Choose what she says."
    1 => "The paper has turned over, and you are Jun. Berit will say exactly what you gave her. This time you’ll feel where it lands."
    else => progress(hurt_count(tale), unheard_count(tale))
  }
}

fn progress(hurts: Int, unheard: Int) -> Text {
  if hurts > 0 {
    count = hurts.with_noun("line still hurts", "lines still hurt")
    return "{count}. The words themselves may be fine, and only need something else said before them."
  }

  if unheard == 0 {
    return "Nothing hurts now. This is a conversation that both can live with."
  }

  "Nothing that you’ve heard hurts, but {unheard.with_noun("line has", "lines have")} yet to land."
}

fn closing_note(tale: Tale) -> Text {
  if tale.is_closed { return turn_freely }
  if tale.is_closing() {
    other = tale.role().other().person
    return "{other} went round unchanged. If you do too, this lap closes the ring."
  }

  "Find a conversation in which no line hurts. The ring closes when both sides go round unchanged."
}
