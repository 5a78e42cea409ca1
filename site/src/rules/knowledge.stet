// What the player knows of the script as it stands. A line that has just been changed, and the one
// after it, aren't known until they've been heard from the listener's side.
import ../story/lines { beat_count }
import ../story/people { Effect, Memory }
import ./ending { ending_of }
import ./hearing { Exchange }
import ./script { Script }
import ./tale { Tale }

fn known_exchanges(script: Script, heard: [Exchange]) -> List<Exchange> {
  script.exchanges().filter(exchange => heard.has(exchange))
}

pub fn hurt_count(tale: Tale) -> Int {
  claim result
    == tale.script.exchanges().count(exchange => tale.heard.has(exchange) and exchange.hurts())

  known_exchanges(tale.script, tale.heard).count(exchange => exchange.hurts())
}

pub fn unheard_count(tale: Tale) -> Int {
  claim result == tale.script.exchanges().count(exchange => not tale.heard.has(exchange))

  tale.script.lines.size - known_exchanges(tale.script, tale.heard).size
}

pub type Standing = unknown | untouched | sore | eased

spec fn is_known_to(script: Script, heard: [Exchange], effect: Effect) -> Bool {
  any exchange in script.exchanges() { heard.has(exchange) and exchange.effect() == effect }
}

// A memory is unknown until a line has touched it. One that's both hurt and eased is still sore.
pub fn standing_of(memory: Memory, script: Script, heard: [Exchange]) -> Standing {
  claim (result == :unknown) == every exchange in heard { exchange.effect().memory() != memory }
  claim (result == :sore) == is_known_to(script, heard, :hurts(memory))
  claim (result == :eased) == (result != :sore and is_known_to(script, heard, :eases(memory)))

  effects = known_exchanges(script, heard).map(exchange => exchange.effect())
  if effects.has(:hurts(memory)) { return :sore }
  if effects.has(:eases(memory)) { return :eased }
  if heard.any(exchange => exchange.effect().memory() == memory) { :untouched } else { :unknown }
}

// Nobody learns a secret of Jun's without having been Jun.
pub proof fn his_past_is_private_on_the_first_lap(tale: Tale, memory: Memory) {
  claim if tale.lap() == 0 and memory.owner == :apprentice {
    standing_of(memory, tale.script, tale.heard) == :unknown
  }
}

// These are the counts on which the narrator says that both can live with the conversation.
pub proof fn good_news_is_true(tale: Tale) {
  claim if hurt_count(tale) == 0 and unheard_count(tale) == 0 { ending_of(tale.script).is_livable }
}

// A ring that's read has only its own exchanges for what's been heard, so it shows a memory exactly
// when one of its lines touches that, and never as untouched.
pub proof fn a_ring_tells_only_what_it_touches(script: Script, memory: Memory) {
  spec standing = standing_of(memory, script, script.exchanges())
  claim (standing != :unknown)
    == any beat in 0..beat_count { script.exchange_at(beat).effect().memory() == memory }
  claim standing != :untouched
}
