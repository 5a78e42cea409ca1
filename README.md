# The One-Sided Quarrel

A comic on a paper ring with a half twist. Berit, a potter, is quarreling with Jun, her apprentice, who is about to leave. You go round once choosing her lines. Then the paper turns over, you are Jun, and the back of each panel shows what those words touched. Keep going round until you find a conversation that both can live with, and then print it and make the ring.

    stet run --watch    # serves it at http://127.0.0.1:8080
    stet release        # writes the site to site/dist

Travel with Next and Back, with the arrow keys, or by dragging the ring. Pick a line by clicking it, or with 1, 2 or 3. From the third lap you can ask the cat for a hint. The browser keeps your place.

It's written in Stet, whose pages are experimental. It has only been tried in Chromium.

## The rules

From the brief:

1. Each lap makes you the other person.
2. The other speaker repeats your latest lines for that role, word for word.
3. A line's effect is decided by the line before it and the listener's private history. The line before decides what it's taken to mean, and the history decides which memory that hurts or eases. The first line answers the last.
4. The tale closes only after both sides complete a lap unchanged.

Where the brief is silent:

- The ring starts with a quarrel in which every line hurts. On the first lap you may change all five of Berit's lines, and on each later lap three of your own. A line that's put back as it was isn't a change.
- You can step back within a lap, but not into the lap before.
- A line's effect is hidden until you've heard it as its listener, after that same preceding line. A memory is hidden until a line touches it.
- Any two unchanged laps in a row close the tale, however badly it's going, and there are five endings. Both can live with it if no line hurts. The best ending also eases all six memories.
- A closed ring can be printed, or opened again. Then it takes two new unchanged laps to close.

The cat:

- She can be asked on your own turns, from the third lap. Asking changes no line, and marks nothing as heard.
- Take her advice from any turn on, wherever it can be taken, and the ring closes on the best ending within eight laps, counting the present one, and on no other first. Asking again after taking it gives the same line.
- She heads for the best-ending conversation that's nearest in its first eight lines. If her line can't be picked now, she says that it's for your next lap as this person, and to carry on. If it's marked as hurting, she says that it will land differently once the line before it changes.
- She sits on a stopgap, and says that it's only for now, in two cases. If her line would close the ring too soon, she takes another, one that isn't marked as hurting if she can. If her line can't be picked now and your next lap's three changes won't get to it either, she keeps the line that you have.
- A stopgap can be marked as hurting when the line before it is going to stay. Then it wouldn't be true that it will land differently, so she doesn't say that.

On a phone:

- When the ring closes, the ending's title, its epilogue and both of its buttons are in view without scrolling, at 390 by 664 and at 390 by 800.
- On your turn, the whole front panel, all three choices, Back and Next are in view together, at 390 by 664 and at 844 by 390.
- The ring and the desk share the first screen, side by side if the phone is held sideways. To make room, the back of the ring is cropped, and on a short upright screen the narrator makes way when the cat answers or no change is left. If a turn still doesn't fit, it scrolls above Back and Next.

## What's proved

`stet prove` shows these for every tale and every conversation:

- No lap changes a line of the other speaker's, so they say what stood at the end of your last lap as them.
- No lap after the first changes more than three lines. On your turn you can always spend a change that you have left, or put the line back.
- Choosing a line changes that line alone, and traveling changes none.
- A closed tale has had an unchanged lap from each side, since it was last opened, and its lines can't be changed while it's closed. Finishing the second of those laps is what closes it.
- Every pair of neighboring lines has a reading, and a line only touches a memory of the person who hears it. The effect is worked out from those two lines and nothing else, since that's all its function is given.
- An ending counts as livable exactly when no line hurts, and as the best one exactly when every memory is eased as well.
- If you take the cat's advice on your last turn of a lap, and change nothing after it, that lap can't close the ring on any ending but the best. After you take her advice on any turn, she gives the same line again.

## What's only tested

- That the page shows those rules faithfully: the balloons, thoughts, counts, histories and endings, and that an effect stays hidden until it's been heard.
- Which meaning each pair of lines has, and which memory a meaning touches. Those are authored tables, and the tests check samples and their overall shape: every line can hurt and can be harmless, neither person can mend the quarrel alone, and 38 of the 59,049 conversations are livable, 13 of them with the best ending.
- That following the cat does close the ring, within eight laps, that what she says of her line comes true, and that asking her leaves the tale as it was.
- The ring's geometry, dragging, the keys and the layout on a phone.
- Saving. A saved tale that's damaged or breaks a rule is set aside, and a new one begins.
- The printed sheet's size, and the order of its panels. Nobody has yet cut out and glued a real one.

## The code

| In site/src | What it has |
|-|-|
| story/ | The people and their histories, the 30 lines, and the 90 ways to hear them |
| rules/ | Scripts, laps, endings and hints, with no vars or views. Start at tale.stet |
| art/ | The panels, in SVG |
| ring/ | The twisted band, and the perspective that puts the panels on it |
| page/ | The saved tale, and the controls and text around the ring |
| print/ | The sheet to cut out |

The page uses Stet's look, icons, dialogs, shortcuts and extra/gestures. It leaves extra/zoomable, because the ring is turned and never panned or zoomed, and extra/data_table, because the conversation is a list with nothing to sort. It leaves extra/undo too, since a finished lap isn't meant to be undone.
