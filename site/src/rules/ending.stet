// What a conversation comes to.
import ../story/lines { beat_count }
import ../story/people { Effect, Memory, Role }
import ./script { Script }

pub table Ending  | title: Str                 | is_livable: Bool {
  cracked         | "Cracked through"          | false
  potter_pays     | "One-sided, against Berit" | false
  apprentice_pays | "One-sided, against Jun"   | false
  truce           | "It holds water"           | true
  whole           | "One side, after all"      | true
}

pub table Ending.epilogue(self) -> Str {
  :cracked         => "He catches the ferry. For years each of them goes over this morning, word for word, and each is certain that the other started it."
  :potter_pays     => "Jun remembers it as a good goodbye, and can’t think why she never answers his letters. Berit takes the second stool out to the yard."
  :apprentice_pays => "Berit tells the neighbors that they parted well. Jun gets as far as the quay most summers, and finds a reason not to walk up the hill."
  :truce           => "Nobody is hurt, and some things go unsaid. There’s a card at midwinter, and a short one back. It’s a conversation that both can live with."
  :whole           => "Neither has told the other a single secret, and every one of them has been answered. She stands on the quay until the boat is out of sight. In spring a crate comes, with one tile in it. It’s very nearly the right blue."
}

pub fn is_hurt(script: Script, role: Role) -> Bool {
  script.exchanges().any(exchange => exchange.listener() == role and exchange.hurts())
}

fn is_eased(script: Script, memory: Memory) -> Bool {
  claim result == is_felt(script, :eases(memory))

  script.exchanges().any(exchange => exchange.effect() == :eases(memory))
}

spec fn is_felt(script: Script, effect: Effect) -> Bool {
  any beat in 0..beat_count { script.exchange_at(beat).effect() == effect }
}

spec fn suffers(script: Script, role: Role) -> Bool {
  any memory: Memory { memory.owner == role and is_felt(script, :hurts(memory)) }
}

pub fn ending_of(script: Script) -> Ending {
  // No amount of kindness elsewhere makes up for one line that hurts.
  claim result.is_livable == script.exchanges().all(exchange => not exchange.hurts())
  claim (result == :whole)
    == (result.is_livable and every memory: Memory { is_eased(script, memory) })

  // The ending names whoever has had a memory hurt, and nobody else.
  claim (result is :cracked | :potter_pays) == suffers(script, :potter)
  claim (result is :cracked | :apprentice_pays) == suffers(script, :apprentice)

  match (is_hurt(script, :potter), is_hurt(script, :apprentice)) {
    (true, true) => :cracked
    (true, false) => :potter_pays
    (false, true) => :apprentice_pays
    (false, false) => if Memory.all.all(memory => is_eased(script, memory)) {
      :whole
    } else {
      :truce
    }
  }
}
