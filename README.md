# The One-Sided Quarrel

This is a game about how the same words can hurt or comfort, depending on what was said before them. It's a web page that shows a comic of ten panels on a paper ring with a half twist.

Berit, a potter, is quarreling with Jun, her apprentice, who is about to leave. You go round the ring once, which is a *lap*, and choose her lines. Then the paper turns over, you are Jun, and the back of each panel shows what those words touched. Keep going round until you find a conversation that both can live with, and then print it and make the ring.

## Running it

The page is written in Stet. You need `stet` and Node 22.15 or later.

    stet run --watch

Then open http://127.0.0.1:8080. To publish the page, run `stet release`, which proves and tests it and then writes the site to site/dist. Stet's pages are experimental, and this one has only been tried in Chromium.

## A first game

1. You start as Berit, and Jun says "I’ve packed my things." Press Next.
2. It's your turn to speak. Pick "That’s just like you." and press Next.
3. Jun answers "I owe you everything." After your line, Berit hears that as "This is good.", and it eases one of her memories.
4. Press Next seven more times, then "Become Jun", and then Next once more.
5. Berit says "That’s just like you.", exactly as you told her to. Now that you're Jun, you hear it as "Something is owed.", and it hurts.

From here you can change a few lines on each lap, on whichever side you are. When both sides go round without a change, the ring *closes*, and you get one of five endings.

You can also travel with the arrow keys, by tapping or dragging the ring, or by pressing a line in the conversation below it. The keys 1, 2 and 3 pick a line. From the third lap you can ask the pottery's cat for a hint. The browser keeps your game, which the page calls your *tale*. Every ring that you close is kept on a *shelf*, and can be given away by a link.

## What's proved and what's tested

The rules of the game are proved for every tale. That covers whose lines you can change, when the ring closes, what you get to hear and which ending you get. It also covers the shelf's rules, that a link's digits hold exactly one ring, that reading a ring can't make a move in your tale, and that taking the cat's advice turn by turn leads to the best ending.

The page around those rules is almost all only tested. That includes what it draws, saves and prints, which presses count, and how it fits a screen. No real phone, screen reader or glued paper ring has been tried. [The checks in detail](#the-checks-in-detail) has the exact lists.

    stet prove --thorough             # takes about a minute
    stet test --thorough --scripts    # takes ten to fifteen minutes

Those times are for a first run on four cores. The tests need Node and Chromium, which has to be on the PATH as `chromium`, or be named by `CHROME_PATH`. To run just one file's tests, name it, as in `stet test site/src/page/keys.tests`.

## The rules

These words are used below.

| Word | What it means |
|-|-|
| tale | Your game so far, with its laps, your lines and all that you've heard. It's *open* until its ring closes. |
| turn | One panel of an open tale, on which you either pick a line or listen to one. |
| memory | One of the three things that each person has never told the other. Together they're that person's *history*. A line can hurt a memory, ease it or touch nothing. |
| thought | What the listener makes of a line. It's drawn on the listener's side of the panel. |
| mark | The note beside a line that says what it did when you heard it. |
| desk | The box beside or under the ring. It shows your turn or the ending, with Back and Next. |
| narrator | The words under the ring, which say how the tale is going. |
| reading | Looking through a closed ring apart from your tale, from the shelf or a link. |
| gift | A ring that you open by a link, and that isn't on your shelf. |
| stopgap | A line that the cat advises only for now, and that you'll change later. |

### Laps and endings

The first four rules come from SPEC.md, and the rest fill in what it leaves open.

1. Each lap makes you the other person.
2. The other speaker repeats your latest lines for that role, word for word.
3. A line's effect is decided by the line before it and the listener's private history. The line before decides what it's taken to mean, and the history decides which memory that hurts or eases. The first line answers the last.
4. The tale closes only after both sides complete a lap unchanged. Any two unchanged laps in a row close it, however badly it's going.

- The ring starts with a quarrel in which every line hurts. On the first lap you may change all five of Berit's lines, and on each later lap three of your own. A line that's put back as it was isn't a change.
- You can step back within a lap, but not into the lap before.
- A line's effect is hidden until you've heard it as its listener, after that same preceding line. A memory is hidden until a line touches it.
- There are five endings. Both can live with the conversation if no line hurts, and the best ending also eases all six memories.
- A closed ring can be turned freely, printed, or opened again. Once it's opened, it takes two new unchanged laps to close.
- Starting over asks first.

### Going round

- Pulling the ring of an open tale moves it one panel at most, the way that the hand went. Only the mouse's main button turns it.
- In an open tale, pressing a line in "The conversation as it stands" turns the ring to that line's panel in the present lap, and saves that place. It never ends the lap, changes a line or uses up a change. The ring turns through the panels between, so you hear what's said to you on them, just as you would by Next or Back. Otherwise a ring could close on lines that nobody had heard.
- On a ring that's closed or being read, pressing a line turns to its panel on the listener's side. Next and Back go on from there, and nothing is saved.
- After any line is pressed, the page scrolls back to the ring and the desk, and the turn to its start, even if you were at that panel already. The desk takes the focus.
- When the ring closes, the page scrolls to the ending. Each turn and each dialog opens at its start.
- Whenever a ring that's closed or being read turns, a screen reader is told which panel is in front, whose side that is, who says what, and the thought if that side has one. None of that shows on the page.

### The cat

- She can be asked on your turns to speak, from the third lap. Asking changes no line, and marks nothing as heard.
- If you take her advice from any turn on, wherever it can be taken, the ring closes on the best ending within eight laps, counting the present one, and on no other first. That promise is for turns that are taken in order, going on by Next. Asking again after taking it gives the same line.
- She heads for the best-ending conversation that's nearest in its first eight lines. If her line can't be picked now, she says that it's for your next lap as this person, and to carry on. If it's marked as hurting, she says that it will land differently once the line before it changes.
- She advises a stopgap, and says that it's only for now, in two cases. If her line would close the ring too soon, she takes another, and one that isn't marked as hurting if she can. If her line can't be picked now and your next lap's three changes won't get to it either, she keeps the line that you have.
- A stopgap can be marked as hurting when the line before it is going to stay. Then it wouldn't be true that it will land differently, so she doesn't say that.

### The shelf

- Whenever your tale closes, its ring goes on the shelf. So does the ring of a saved tale that's found closed, with the laps that it shows. A ring that was opened again before the game had a shelf doesn't.
- The same ten lines are kept once, with the fewest laps that they've closed in, and closing them again doesn't move them.
- Rings are grouped by ending, in this order: "One side, after all", "It holds water", one-sided against Berit, one-sided against Jun, and "Cracked through". The newest in a group comes first. A group with no ring is a blank place, and "Endings found" counts the others.
- Only Remove takes a ring off, and it asks first. The ring that your tale is closed on can't be removed. A removed ring's laps are forgotten, so it's new if you close it again.

### Reading a ring, and links

- A ring's link is `/?ring=` and ten digits, each of which is the key that picks that panel's line. Anything else after `ring=` says "This link doesn’t hold a ring."
- A ring is read at its link. It starts on Berit's side at panel 1 and turns freely. It shows every thought, its ending, its marked conversation, and only the memories that its own lines touch.
- Reading a ring or opening a link never changes your tale, and never puts that ring on your shelf.
- A ring on your shelf opens at once, and stays open if it's removed meanwhile. A gift asks first each time that it's opened, even by a reload or the browser's Back or Forward. While it asks, your tale and your shelf are out of sight as well, since they may share its lines.
- "Copy link" says "Link copied.", or shows the link to select if the browser won't copy.

### Presses that you didn't mean

There's no way back into a lap that has ended, so three rules keep a stray press from counting. In all of them a pen counts as a finger.

**A run of taps never ends a lap.** A *forward tap* is a tap on the ring's right side, by finger or mouse, or on Next by finger, whatever that button reads. One that comes less than 400 ms after the forward tap before it stops at panel 10. A tap that any of these three rules stops isn't carried out later, but still counts as the tap before, so a run waits there until you pause. A held key and a double click on Next stop there too.

**For half a second after some presses, no tap does anything,** wherever it lands, and nor does the second half of a double click.

- The half second starts when you press a line of the conversation, "Back to my tale" or "Play first", or close a dialog, even by Escape or a press outside it. "Open it again" and "Read it" don't start it.
- It runs from the end of the first press to the start of the second, however late the page answers. Only a key, and a press on the notice that saving has failed, count from when the page hears them. A press that's ignored doesn't make it longer.
- Keys and scrolling work at once, and so do a mouse's single click on a button and its pull on the ring. Any click on the ring counts as a tap, and so does a finger that slides on it.

**A touch that stops a scroll does nothing else.** The ring can't tell one for certain, so it takes no tap or pull from a finger until the page has been still for half a second after a finger's scroll. A touch that was meant is lost too if it comes that soon, and a busy page may take longer to see that it's still.

### Saving

- The browser keeps your tale and your shelf, and all tabs share them. They're saved apart, so the shelf outlasts reopening, starting over and a damaged tale.
- If the browser is killed, it may lose your last moves, up to a minute of them.
- If its storage is full, the page says that saving has failed, and what couldn't be saved lasts only until a reload. Rings that were closed meanwhile may be lost at a reload, even once there's room.
- A saved tale or shelf that's damaged, or breaks one of these rules, is set aside when the page loads, and a new one begins. The old text is kept in the browser as `tale.unread` or `shelf.unread`, and can't be got back from the page. A tab that was open already carries on. It saves the rings that it knew, and saves its own tale at your next move. Turning a closed ring isn't a move.
- When a page has loaded on a damaged tale, and only then, its first screen says "Your saved tale couldn’t be read, so a new one has begun." That's in view without scrolling, and goes when you leave the first panel or start over. A damaged shelf says so until you've seen that and have then shelved a ring.

### What fits on the screen

Sizes are in pixels, with the width first. site/layouts.css names each layout, and gives the sizes at which it applies.

On a phone:

- The ring and the desk share the first screen, side by side if the phone is held sideways. To make room, the back of the ring is cropped, and on a short upright screen the narrator makes way when the cat answers or no change is left. If a turn still doesn't fit, it scrolls above Back and Next.
- On your turn to speak, the whole front panel, all three choices, Back and Next are in view together, at 390 by 664 and at 844 by 390.
- When the ring closes or is read, the ending's title, its epilogue and all of its buttons are in view without scrolling, at 390 by 664 and at 390 by 800.
- A small cue at the foot of the desk says that the conversation and the histories lie below.
- The notice that saving has failed may cover Back and Next until it's dismissed.

In any window of at least 700 by 600:

- On every panel, the whole front panel, the half twist, your three choices with their marks, Back and Next are in view together. The front panel is never smaller than at 390 by 664. If the rest of a turn doesn't fit, it scrolls above Back and Next.
- The desk stands beside the ring, whose sides are cropped if there's no room for them. It goes under the ring if the window is less than 960 wide and at least 768 high.

## The checks in detail

### What's proved

`stet prove` shows these for every tale and conversation, with the story's tables as they're written. All but the last group are about the rules alone. That the page calls the right rule for each press, draws its answer and saves it is only tested.

Laps:

- You're Berit first, and the other person on each new lap. No lap changes the other speaker's lines, and no move rewrites a lap that's over.
- All five lines can be picked on the first lap, and no later lap changes more than three. On your turn a line is refused only if it would be a fourth change.
- Picking a line changes that line alone, and traveling changes none. In an open tale, Next and Back go by one panel, but not into the lap before. Going to a panel ends there, with your lines, changes left and lap as they were, and changes nothing if you're there already.
- Traveling doesn't change a closed tale. The place that's worked out for a line on a closed ring is its own panel, on its listener's side. Turning the ring is only tested.
- A closed tale has had an unchanged lap from each side since it was last opened, and finishing the second always closes it. Its lines can't be changed. Reopening keeps your lines and place, and earlier laps no longer count toward closing.

Effects and endings:

- Every line has a meaning after each line that can come before it, and only touches a memory of its listener. Its effect depends on those two lines and the story's tables alone.
- You hear a line only when you reach its panel as its listener, or skip forward past it. It then stays heard, but only after that same preceding line. A closed tale has heard all ten of its lines, so its printed sheet gives nothing away.
- A memory is unknown exactly until a line that you've heard has touched it, so all of Jun's are unknown on the first lap. On a ring that's read, it's known exactly when one of that ring's lines touches it.
- The narrator's counts are right, of the heard lines that hurt and of the lines that you've yet to hear. When both are zero, no line hurts.
- Both can live with an ending exactly when no line hurts, and it's the best exactly when every memory is eased as well. The other three depend exactly on who was hurt. That a title names that person is only tested.

The cat:

- If you start on any of your turns, go on by Next and take her advice wherever it can be taken, the ring closes within eight laps, and its first ending is the best. This is proved of `follow_her_from`, a short loop that plays that way. It doesn't cover skipping a turn by pressing a line.
- If you take her advice on your last turn of a lap and change nothing after it, that lap can't close on any ending but the best. Asked again straight after you've taken her advice, she gives the same line.

The shelf and links:

- Shelving a closed tale adds just its ring, with its laps, and shelving an open one does nothing. The same ten lines are there once, and closing them again keeps the fewer laps and moves nothing.
- No rule raises a ring's laps, and only removing takes one off. It takes that ring alone, and does nothing if the tale is closed on it. Full storage or a damaged shelf can still lose rings.
- Each ending has one group, with exactly its rings, newest first. "Endings found" counts the endings that have a ring. The order of the groups is only tested.
- A text holds a ring exactly if it's ten digits from 1 to 3. A ring's digits read back as that ring, and no other text does. Putting them in an address and taking them out is only tested.

The page, by Stet's experimental model of pages:

- Only these can save: Next, Back, going to a panel, picking a line, reopening, starting over, shelving a ring, removing one, and seeing the notice of a damaged shelf. What each writes is only tested. Asking the cat saves nothing.
- The first six of those, which change the tale, can only be reached from the screen that plays it, and never from a ring that's being read.
- Starting over and removing a ring only happen after a yes. That it's a yes to the right question, about the right ring, is only tested.
- A tale is only shelved by going on, reopening, starting over or loading the page. That it's your own tale is only tested.
- Stet's `Dialog` and `confirm` are only used through page/modal.stet. That closing one starts the half second is only tested.

### What's checked as it runs

A saved tale is checked each time that it's read. It's proved that a tale which was really played passes, and tested that it reads back as it was saved. To pass, it has to:

- begin with the opening quarrel, and change only the player's own lines on each lap, and no more than are allowed.
- be closed exactly when two unchanged laps have passed since it was opened, and have been reopened only where it had closed.
- have heard each line that it has gone past as the listener, and none that didn't stand on a lap played as its listener.

On a saved shelf, each ring needs a line for every panel and at least two laps, and none may be there twice. Someone who edits the saved text can still skip ahead, mark a line that they've faced as heard after any line that could precede it, or add a ring that they never closed.

### What's only tested

- Whole games, one for each ending, and a few moves from any point of one, are played on the page and compared with a separate model after every move. So are two tabs that close, remove and read rings, start over and lose their tale in random orders. That checks what the page shows, hides and saves.
- The story's tables are written by hand, so the tests check samples and their shape. Every line can hurt and can be harmless, and neither person can mend the quarrel alone. Of the 59,049 conversations, 38 are livable, and 13 of those have the best ending.
- What the cat says of her line is checked from generated turns, and which stopgap she prefers from examples.
- The three rules on presses are tried with examples and random touches. Each press that starts the half second is tried against both sides of the ring and every button on the screen. Scripts add a page that really glides, a slowed processor and a pen, but touch, slowness and the pen are all emulated.
- What a screen reader is told is compared with all twenty panels as they're drawn, and with the model.
- The printed sheet is read back for all ninety pairs of lines, and measured on the page.
- Examples cover the rest: the ring's geometry, pulls, keys, pressing a line, scrolling, the layouts at a sample of sizes, damaged saves and full storage, gifts, copying a link, and that links which have been given away keep their lines.

## The code

Most of it is in site/src, where a file's tests and styles stand beside it with the same name.

| In site/src | What it has |
|-|-|
| app.stet | The choice of screen, and the claims about the whole page |
| story/ | The people and their histories, the 30 lines, and the 90 ways to hear them |
| rules/ | Conversations, laps, positions on the ring, endings, hints, the shelf and a ring's digits, with no vars or views. Start at tale.stet. The steps of the cat's proofs are in hint_lemmas.stet |
| art/ | The panels, in SVG |
| ring/ | The twisted band, the perspective that puts the panels on it, and its swing |
| page/ | The controls and text around the ring. play.stet holds the saved tale, and shelving.stet the shelf, whose dialog is cabinet.stet. The screens are playing.stet, reading.stet and linked.stet, and the first two share screen.stet. travel.stet turns a closed ring for both |
| page/presses/ | Whether a press counts. The views ask presses.stet, and the three rules are in tap_run.stet, half_second.stet and scroll_stop.stet |
| print/ | The sheet to cut out |
| games.tests | Whole games, which are compared with the separate model in game_model.tests |
| layouts.tests, scroll_position.tests | What's in view at each size, and where the page scrolls to |
| helpers.tests, in_view.tests, rules/samples.tests | The helpers, rings and tales that the tests share |

Outside that folder, site/layouts.css names the layouts for every style sheet, and test/ has the scripts that drive the built page in Chromium, in real time.

The page uses Stet's look, icons, dialogs, toasts, shortcuts and extra/gestures. Of the Tailwind that comes with Stet, it uses only `@variant`, to name the layouts. It leaves extra/zoomable, because the ring is turned and never panned or zoomed, and extra/data_table, because the conversation is a list with nothing to sort. It leaves widgets/tabs for the shelf's groups, since the blank places have to be seen beside the rest. It leaves extra/undo too, since a finished lap isn't meant to be undone.
