// How each line sounds after each line that can come before it.
import ./lines { Line }
import ./people { Meaning }

// The thought is the listener's, in their own words.
pub data Reading { meaning: Meaning, thought: Text }

fn as(meaning: Meaning, thought: Str) -> Reading { Reading { meaning, thought } }

// This is none for two lines that aren't neighbors on the ring.
pub table reading(before: Line, line: Line) -> Reading? {
  // Berit hears Jun at the door.
  :go_on        | :later_boat   => as(:need, "I opened the door, and he wants another hour of me.")
  :cold         | :later_boat   => as(:chatter, "It’ll be no warmer at four. We are discussing the weather.")
  :kiln         | :later_boat   => as(:debt, "One question, and he starts paying. My nineteen years began like that.")
  :go_on        | :packed       => as(:scorn, "He was only waiting to be told. He can’t get out of this shed fast enough.")
  :cold         | :packed       => as(:chatter, "The good coat too, I hope. He never packs the good coat.")
  :kiln         | :packed       => as(:parting, "I dropped a rope and he stepped over it. I never managed that.")
  :go_on        | :wood         => as(:debt, "He’s settling up before he leaves, log by log.")
  :cold         | :wood         => as(:care, "I say cold, and he sees an old woman who can’t hold an axe.")
  :kiln         | :wood         => as(:praise, "A whole winter of firings. He thinks there are good pots in me yet.")

  // Jun hears Berit at her wheel.
  :later_boat   | :nobody_asked => as(:parting, "I offered her one more hour, and she had no use for it.")
  :packed       | :nobody_asked => as(:need, "Nobody asked me to pack. That’s the nearest I’ve ever had to “stay”.")
  :wood         | :nobody_asked => as(:pardon, "So the wood wasn’t a fine I had to pay. There isn’t any fine.")
  :later_boat   | :managed      => as(:pardon, "Catch your boat, she means. I’m not robbing her of anything.")
  :packed       | :managed      => as(:parting, "Seven years, and I won’t even leave a thumbprint.")
  :wood         | :managed      => as(:chatter, "She did, too. I’ve heard about the winter of the big snow.")
  :later_boat   | :like_you     => as(:scorn, "Can’t center a pot, can’t catch a boat. That’s me.")
  :packed       | :like_you     => as(:debt, "Sneaking off. She must know how long I hid that letter.")
  :wood         | :like_you     => as(:praise, "Thorough, she means. She has noticed what I’m like.")

  // Berit hears Jun with the letter in his hand.
  :nobody_asked | :owe          => as(:debt, "I never asked, and still he’s kept a book on it. Just like Father.")
  :managed      | :owe          => as(:care, "He doesn’t believe I’ll manage. He’s looking for a reason to nurse me.")
  :like_you     | :owe          => as(:praise, "Whatever he’s like, he says he got it at my wheel.")
  :nobody_asked | :own_mind     => as(:pardon, "Unasked, then. Whatever he’s done here, he did freely.")
  :managed      | :own_mind     => as(:parting, "I’ll manage and he’ll choose. Two people, both standing up.")
  :like_you     | :own_mind     => as(:scorn, "Like himself, and nothing like me. He has made sure of that.")
  :nobody_asked | :thanks       => as(:debt, "So there’s a bill after all, and I’m the one who’s behind.")
  :managed      | :thanks       => as(:need, "Two hundred people there, and it’s my thanks he’s fishing for.")
  :like_you     | :thanks       => as(:scorn, "Oh, they’re very polite. They were very polite to me.")

  // Jun hears Berit by the shelves.
  :owe          | :your_age     => as(:pardon, "She knows about owing. She’s telling me to put it down.")
  :own_mind     | :your_age     => as(:chatter, "Hard to picture. She’d have had the same apron.")
  :thanks       | :your_age     => as(:scorn, "Only a child needs to be told well done. Still wet clay, then.")
  :owe          | :nothing_left => as(:parting, "Account closed. There’s nothing left here for me, she means.")
  :own_mind     | :nothing_left => as(:praise, "That was the last lesson, and I think I’ve just passed.")
  :thanks       | :nothing_left => as(:scorn, "I ask for one kind word, and she gives up on me.")
  :owe          | :cheap        => as(:debt, "She paid for the making, and I’ve sold the goods behind her back.")
  :own_mind     | :cheap        => as(:scorn, "My one decision, and she has found the crack in it.")
  :thanks       | :cheap        => as(:praise, "She thinks I’m worth more than thanks. She has a figure in mind!")

  // Berit hears Jun as he holds out his bowl.
  :your_age     | :your_blue    => as(:praise, "I couldn’t get it at his age either. He knows what it’s worth.")
  :nothing_left | :your_blue    => as(:need, "So there is something left, and it doesn’t take steady hands.")
  :cheap        | :your_blue    => as(:scorn, "Then he’d throw in my blue, for them to slop on by the yard.")
  :your_age     | :made_this    => as(:care, "Wide foot, thick rim. A bowl for someone old, who drops things.")
  :nothing_left | :made_this    => as(:pardon, "The lessons are over, so it isn’t homework. It’s just a present.")
  :cheap        | :made_this    => as(:debt, "I mention money, and out comes a payment.")
  :your_age     | :nobody_makes => as(:scorn, "Me and my bowls, both out of date. Go on, say “quaint”.")
  :nothing_left | :nobody_makes => as(:scorn, "Nothing left that anyone would want to learn, he means.")
  :cheap        | :nobody_makes => as(:praise, "Cheap is what they do there. He knows the difference.")

  // Jun hears Berit as she looks it over.
  :your_blue    | :give_it      => as(:care, "She won’t send me out into the world not knowing.")
  :made_this    | :give_it      => as(:scorn, "I know those words. Next comes the bucket.")
  :nobody_makes | :give_it      => as(:need, "She wants something of mine to hold when I’ve gone.")
  :your_blue    | :it_will_do   => as(:scorn, "She’d never pass that blue if she still had hopes of me.")
  :made_this    | :it_will_do   => as(:praise, "It’ll do. It isn’t going in the bucket. It’ll do!")
  :nobody_makes | :it_will_do   => as(:chatter, "She says that about sunsets, too.")
  :your_blue    | :take_it      => as(:pardon, "The recipe. She’s giving it to me, so I can’t be stealing it.")
  :made_this    | :take_it      => as(:parting, "She doesn’t want a thing of mine left in the house.")
  :nobody_makes | :take_it      => as(:praise, "She wants the city to see what I can do.")

  // Berit hears Jun with the bowl between them.
  :give_it      | :are_you_sure => as(:care, "He’s looking at my fingers. He thinks I’ll drop it.")
  :it_will_do   | :are_you_sure => as(:need, "It’s still my eye he trusts, and my eye is as good as ever.")
  :take_it      | :are_you_sure => as(:praise, "He asks as if I’d handed him the crown jewels.")
  :give_it      | :only_clay    => as(:pardon, "If I drop it, I drop it. Nobody here is writing it down.")
  :it_will_do   | :only_clay    => as(:scorn, "Only clay. Forty years of my life, only clay.")
  :take_it      | :only_clay    => as(:scorn, "The best I have, and it isn’t worth the room in his bag.")
  :give_it      | :shaking      => as(:care, "He’s seen. He won’t even trust me to hold a bowl.")
  :it_will_do   | :shaking      => as(:need, "He hopes it’s from feeling. It matters so much to him. Well, it is, partly.")
  :take_it      | :shaking      => as(:debt, "Now he’ll think he can’t take anything, not even the boat.")

  // Jun hears Berit by the kiln.
  :are_you_sure | :not_worry    => as(:parting, "Not my worry, not my house. That was quick.")
  :only_clay    | :not_worry    => as(:scorn, "Clay is a worry for potters, and I’m not one.")
  :shaking      | :not_worry    => as(:pardon, "She could keep me here with that hand, and she isn’t going to.")
  :are_you_sure | :know_by_now  => as(:praise, "She has never once said a thing she wasn’t sure of. She means it.")
  :only_clay    | :know_by_now  => as(:scorn, "Seven years, and I’ve failed the very last question.")
  :shaking      | :know_by_now  => as(:debt, "How long has it shaken? And I was busy writing to the city.")
  :are_you_sure | :not_slept    => as(:need, "She lay awake over me. Somebody lay awake over me.")
  :only_clay    | :not_slept    => as(:care, "She sat up with the kiln all night, so that my last pot wouldn’t crack.")
  :shaking      | :not_slept    => as(:debt, "I did that. Me and my letter.")

  // Berit hears Jun as the ferry comes in.
  :not_worry    | :will_write   => as(:pardon, "I let him off, and he wants to anyway. Fancy that.")
  :know_by_now  | :will_write   => as(:debt, "I scold, and he offers weekly installments.")
  :not_slept    | :will_write   => as(:care, "Every week, to check that I’m still alive.")
  :not_worry    | :ask_me       => as(:care, "He has made it his worry. He would stay to cut up my dinner.")
  :know_by_now  | :ask_me       => as(:need, "He does know. He only needs to hear it, and only from me.")
  :not_slept    | :ask_me       => as(:debt, "One bad night of mine, and he’d pay for it with nineteen years.")
  :not_worry    | :ferry        => as(:chatter, "So it is. Four minutes late, as usual.")
  :know_by_now  | :ferry        => as(:scorn, "I haven’t finished, and he’s already listening to the city.")
  :not_slept    | :ferry        => as(:parting, "He heard me, and he’s still going. Good. I haven’t trapped him.")

  // Jun hears Berit from the doorstep.
  :will_write   | :go_on        => as(:need, "Go on and write, she means. She wants the letters.")
  :ask_me       | :go_on        => as(:pardon, "She could keep me with one word, and she won’t spend it.")
  :ferry        | :go_on        => as(:parting, "She won’t even wait to see the boat leave.")
  :will_write   | :cold         => as(:chatter, "I suppose her letters will be about the weather too.")
  :ask_me       | :cold         => as(:parting, "I begged, and she already has me on the boat.")
  :ferry        | :cold         => as(:care, "She has thought about me out there, after I’m out of sight.")
  :will_write   | :kiln         => as(:debt, "Letters won’t light it. I’m leaving her with all of it.")
  :ask_me       | :kiln         => as(:need, "That’s her asking. It’s as near as she can get, and it’s enough.")
  :ferry        | :kiln         => as(:debt, "The horn goes, and she hands me the bill.")

  _             | _             => none
}
