// What a line does to the person who hears it.
import json { Json }
import ../story/lines { Line, listener_at, speaker_at }
import ../story/people { Effect, Meaning, Role, touch }
import ../story/readings { Reading, reading }

// A line and the one that it answers. An effect is worked out from this and nothing else, so it
// can't depend on the lap, on who is playing or on anything that was said earlier.
pub data Exchange { before: Line, line: Line } where line.follows(before)
pub Exchange is Json

pub fn Exchange.listener(self) -> Role { listener_at(@line.beat) }

// The line before decides what the words are taken to mean.
pub fn Exchange.reading(self) -> Reading {
  reading(@before, @line) else panic("neighboring lines always have a reading")
}

// The listener's history decides what that meaning touches.
pub fn Exchange.effect(self) -> Effect {
  claim if result.memory() is some(memory) { memory.owner == @listener() }
  claim if reading(@before, @line) is some(taken) {
    result == touch(speaker_at(@before.beat), taken.meaning)
  }

  touch(@listener(), @reading().meaning)
}

pub fn Exchange.hurts(self) -> Bool { @effect() is :hurts(_) }

pub proof fn every_exchange_has_a_reading(before: Line, line: Line) {
  claim (reading(before, line) is not none) == line.follows(before)
}
