// A screen reader can't see the ring, so it's told of the panel in front.
import ../rules/position { beat_at, side_at }
import ../rules/script { Script }
import ../story/lines { beat_count, speaker_at }

// In an open tale the desk tells of each turn, and this says nothing.
pub view SpokenPanel(script: Script, position: Int, is_closed: Bool) {
  <p class="sr-only" aria-live="polite" aria-atomic="true">
    if is_closed { {panel_in_words(script, position)} }
  </p>
}

// Every line of a closed ring has been heard, so its listener's side always has the thought.
fn panel_in_words(script: Script, position: Int) -> Text {
  (beat, side) = (beat_at(position), side_at(position))
  exchange = script.exchange_at(beat)
  var words = "Panel {beat + 1} of {beat_count}, on {side.person}’s side. "
  words += "{speaker_at(beat).person} says: {exchange.line.words}"
  if exchange.listener() == side {
    words += " {side.person} thinks: {exchange.reading().thought}"
  }

  words
}
