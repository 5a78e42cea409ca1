// Everything that can be said. The conversation is a ring of ten beats, with three lines to choose
// from at each, and the first beat answers the last.
import json { Json }
import ./people { Role }

pub const beat_count = 10

pub type Beat = Int where 0 <= it < beat_count

pub fn beat_before(beat: Beat) -> Beat {
  if beat == 0 { beat_count - 1 } else { beat - 1 }
}

pub fn speaker_at(beat: Beat) -> Role {
  if beat % 2 == 0 { :apprentice } else { :potter }
}

pub fn listener_at(beat: Beat) -> Role { speaker_at(beat).other() }

pub table Line | beat: Beat | words: Str {
  later_boat   | 0          | "I could take a later boat."
  packed       | 0          | "I’ve packed my things."
  wood         | 0          | "I’ve split enough wood for winter."
  nobody_asked | 1          | "Nobody asked you to."
  managed      | 1          | "I managed before you came."
  like_you     | 1          | "That’s just like you."
  owe          | 2          | "I owe you everything."
  own_mind     | 2          | "I make up my own mind."
  thanks       | 2          | "At the tile works they say thank you."
  your_age     | 3          | "I was your age once."
  nothing_left | 3          | "I’ve nothing left to teach you."
  cheap        | 3          | "They’re getting you cheap."
  your_blue    | 4          | "I still can’t get your blue."
  made_this    | 4          | "I made you this bowl."
  nobody_makes | 4          | "Nobody makes bowls like this now."
  give_it      | 5          | "Give it here."
  it_will_do   | 5          | "It’ll do."
  take_it      | 5          | "Take it with you."
  are_you_sure | 6          | "Are you sure?"
  only_clay    | 6          | "It’s only clay."
  shaking      | 6          | "Your hand is shaking."
  not_worry    | 7          | "That’s not your worry."
  know_by_now  | 7          | "You ought to know by now."
  not_slept    | 7          | "I haven’t slept."
  will_write   | 8          | "I’ll write every week."
  ask_me       | 8          | "Ask me to stay."
  ferry        | 8          | "That’s the ferry."
  go_on        | 9          | "Go on, then."
  cold         | 9          | "It’ll be cold on the water."
  kiln         | 9          | "Who’s going to light the kiln?"
}

pub Line is Json

pub fn lines_at(beat: Beat) -> List<Line> { Line.all.filter(line => line.beat == beat) }

pub fn Line.follows(self, before: Line) -> Bool { before.beat == beat_before(@beat) }

// Nobody ever answers themselves, even where the ring joins.
claim every beat: Beat { speaker_at(beat_before(beat)) == listener_at(beat) }

test "every beat has three lines" { expect lines_at(each(0..beat_count)).size == 3 }
