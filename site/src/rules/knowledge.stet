// What the player knows of the script as it stands. A line that has just been changed, and the one
// after it, aren't known until they've been heard from the listener's side.
import ./hearing { Exchange }
import ./tale { Tale }

fn known_exchanges(tale: Tale) -> List<Exchange> {
  tale.script.exchanges().filter(exchange => tale.heard.has(exchange))
}

pub fn hurt_count(tale: Tale) -> Int { known_exchanges(tale).count(exchange => exchange.hurts()) }

pub fn unheard_count(tale: Tale) -> Int { tale.script.lines.size - known_exchanges(tale).size }
