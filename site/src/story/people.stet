// The two people, what each has never told the other, and what words do to them.

pub table Role | person: Str | trade: Str       | their: Str {
  potter       | "Berit"     | "the potter"     | "her"
  apprentice   | "Jun"       | "the apprentice" | "his"
}

pub table Role.other(self) -> Role {
  :potter     => :apprentice
  :apprentice => :potter
}

// Each memory is one piece of its owner's private history.
pub table Memory | owner: Role | title: Str {
  ledger         | :potter     | "The ledger"
  hand           | :potter     | "The hand"
  jug            | :potter     | "The blue jug"
  quay           | :apprentice | "The quay"
  bucket         | :apprentice | "The bucket"
  letter         | :apprentice | "The letter"
}

pub fn Role.history(self) -> List<Memory> { Memory.all.filter(memory => memory.owner == self) }

pub table Memory.story(self) -> Str {
  :ledger => "Her father wrote down what it cost to raise her. She stayed nineteen years at his wheel to pay it off, and swore that nobody would ever stay for her."
  :hand   => "Her right hand has shaken since the winter. She has told no one. She can bear to be tired, but not to be looked after."
  :jug    => "She took her best jug to the city once. A man at the tile works turned it over, said “quaint”, and gave it back."
  :quay   => "At nine he was put on the ferry with a label on his coat. When he got to the rail to wave, the quay was already empty."
  :bucket => "For seven years his bad pots have gone into her slop bucket. He has kept count. He is still waiting to hear that one was good."
  :letter => "He wrote to the tile works in secret, and carried their answer in his apron for a month, feeling like a thief."
}

// What a listener can take a line to mean, whatever its speaker had in mind.
pub table Meaning | gist: Str {
  parting         | "We can do without each other."
  care            | "You need looking after."
  need            | "You are needed."
  debt            | "Something is owed."
  pardon          | "Nothing is owed."
  scorn           | "Not good enough."
  praise          | "This is good."
  chatter         | "Just talk."
}

pub type Effect = hurts(Memory) | eases(Memory) | passes

pub fn Effect.memory(self) -> Memory? {
  match self {
    :hurts(memory) | :eases(memory) => memory
    :passes => none
  }
}

// The first four rows are the quarrel. Each of them offers the comfort that they would want
// themselves, and it's the one thing that the other can't bear.
pub table touch(listener: Role, meaning: Meaning) -> Effect {
  :potter     | :parting => :eases(:ledger)
  :apprentice | :parting => :hurts(:quay)
  :potter     | :care    => :hurts(:hand)
  :apprentice | :care    => :eases(:quay)
  :potter     | :need    => :eases(:hand)
  :apprentice | :need    => :eases(:quay)
  :potter     | :debt    => :hurts(:ledger)
  :apprentice | :debt    => :hurts(:letter)
  :potter     | :pardon  => :eases(:ledger)
  :apprentice | :pardon  => :eases(:letter)
  :potter     | :scorn   => :hurts(:jug)
  :apprentice | :scorn   => :hurts(:bucket)
  :potter     | :praise  => :eases(:jug)
  :apprentice | :praise  => :eases(:bucket)
  _           | :chatter => :passes
}

// Words only ever touch a memory of the person who hears them.
claim every listener: Role {
  every meaning: Meaning {
    if touch(listener, meaning).memory() is some(memory) { memory.owner == listener }
  }
}
