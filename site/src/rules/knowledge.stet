// What the player knows of the script as it stands. A line that has just been changed, and the one
// after it, aren't known until they've been heard from the listener's side.
import ../story/people { Memory }
import ./hearing { Exchange }
import ./tale { Tale }

fn known_exchanges(tale: Tale) -> List<Exchange> {
  tale.script.exchanges().filter(exchange => tale.heard.has(exchange))
}

pub fn hurt_count(tale: Tale) -> Int { known_exchanges(tale).count(exchange => exchange.hurts()) }

pub fn unheard_count(tale: Tale) -> Int { tale.script.lines.size - known_exchanges(tale).size }

pub type Standing = unknown | untouched | sore | eased

// A memory is unknown until a line has touched it. One that's both hurt and eased is still sore.
pub fn standing_of(memory: Memory, tale: Tale) -> Standing {
  effects = known_exchanges(tale).map(exchange => exchange.effect())
  if effects.has(:hurts(memory)) { return :sore }
  if effects.has(:eases(memory)) { return :eased }
  if tale.heard.any(exchange => exchange.effect().memory() == memory) {
    :untouched
  } else {
    :unknown
  }
}
