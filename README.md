# The One-Sided Quarrel

A comic on a paper ring with a half twist. Berit, a potter, is quarreling with Jun, her apprentice, who is about to leave. You go round once choosing her lines. Then the paper turns over, you are Jun, and the back of each panel shows what those words touched. Keep going round until you find a conversation that both can live with, and then print it and make the ring.

    stet run --watch    # serves it at http://127.0.0.1:8080
    stet release        # writes the site to site/dist

Travel with Next and Back, with the arrow keys, by dragging the ring, or by pressing a line in the conversation below it. Pick a line by clicking it, or with 1, 2 or 3. From the third lap you can ask the cat for a hint. Every ring that you close is kept on a shelf, and can be given away by a link. The browser keeps your place and your shelf, with one limit: if it's killed, it may lose your last moves, up to a minute of them. If its storage is full, the page says so, and what couldn't be saved lasts only until a reload.

It's written in Stet, whose pages are experimental. It has only been tried in Chromium.

## The rules

From the brief:

1. Each lap makes you the other person.
2. The other speaker repeats your latest lines for that role, word for word.
3. A line's effect is decided by the line before it and the listener's private history. The line before decides what it's taken to mean, and the history decides which memory that hurts or eases. The first line answers the last.
4. The tale closes only after both sides complete a lap unchanged.

Where the brief is silent:

- The ring starts with a quarrel in which every line hurts. On the first lap you may change all five of Berit's lines, and on each later lap three of your own. A line that's put back as it was isn't a change.
- You can step back within a lap, but not into the lap before.
- A line's effect is hidden until you've heard it as its listener, after that same preceding line. A memory is hidden until a line touches it.
- Any two unchanged laps in a row close the tale, however badly it's going, and there are five endings. Both can live with it if no line hurts. The best ending also eases all six memories.
- A closed ring can be printed, or opened again. Then it takes two new unchanged laps to close.
- Each time that a ring turns which is closed or being read, a screen reader is told which panel is in front, whose side that is, who says what, and the thought if that side has one. None of that shows on the page.
- Pulling an open ring moves it one panel at most, the way that the hand went. Only the mouse's main button turns it.
- A forward tap that comes less than 400 ms after the forward tap before it never ends a lap. That's a tap on the ring's right side, by finger or mouse, or on Next by finger, whatever that button reads. A pen counts as a finger. A tap that's stopped, by this rule or for coming too soon after another press or a scroll, still counts as the tap before, and isn't carried out later, so a run waits on panel 10 until you pause. A held key and a double click on Next stop there too.
- A touch that stops a scroll does nothing else. The ring can't tell one for certain, so it takes no tap or pull from a finger until the page has been still for half a second after a finger's scroll. The limit is that a touch which was meant is lost too if it comes that soon, and a busy page may take longer to see that it's still.
- When the ring closes, the page scrolls to the ending. Each turn and dialog opens at its start.
- Starting over asks first. If the page is loaded on a saved tale that's damaged or breaks one of these rules, that's set aside, and a new one begins. The old text is kept in the browser as `tale.unread`.
- The first screen then says "Your saved tale couldn’t be read, so a new one has begun." That's in view without scrolling, and goes when you leave the first panel or start over.
- A tab that's open when the saved tale is damaged carries on without that sentence, and saves its own tale at your next move. Turning a closed ring isn't a move.

Pressing a line in "The conversation as it stands":

- In an open tale, the ring turns to that line's panel in the present lap, and that place is saved. It never ends the lap, and changes no line and none of your changes left.
- The ring turns through the panels between, so you hear what's said to you on them, just as you would by Next or Back. Otherwise a ring could close on lines that nobody had heard.
- On a closed ring, or one that's being read, it turns to that panel on the listener's side. Next and Back go on from there, and nothing is saved.
- The page scrolls back to the ring and the desk, and the turn to its start, even if you were at that panel already. The desk takes the focus.

Double presses:

- For half a second after you press a line of the conversation, "Back to my tale", "Play first" or anything that closes a dialog, no tap does anything, wherever it lands, and nor does the second half of a double click. Closing a dialog by Escape, or by a press outside it, starts the half second too.
- It's the time from the end of the first press to the start of the second, however late the page answers. Only a key, and a press on the notice that saving has failed, count from when the page hears them. A press that's ignored doesn't make it longer.
- Keys and scrolling work at once, and so do a mouse's single click on a button and its pull on the ring. Any click on the ring counts as a tap, and so does a finger that slides on it.

The cat:

- She can be asked on your own turns, from the third lap. Asking changes no line, and marks nothing as heard.
- Take her advice from any turn on, wherever it can be taken, and the ring closes on the best ending within eight laps, counting the present one, and on no other first. That promise is for turns that are taken in order, going on by Next. Asking again after taking it gives the same line.
- She heads for the best-ending conversation that's nearest in its first eight lines. If her line can't be picked now, she says that it's for your next lap as this person, and to carry on. If it's marked as hurting, she says that it will land differently once the line before it changes.
- She sits on a stopgap, and says that it's only for now, in two cases. If her line would close the ring too soon, she takes another, one that isn't marked as hurting if she can. If her line can't be picked now and your next lap's three changes won't get to it either, she keeps the line that you have.
- A stopgap can be marked as hurting when the line before it is going to stay. Then it wouldn't be true that it will land differently, so she doesn't say that.

The shelf:

- Whenever your tale closes, its ring goes on the shelf. So does the ring of a saved tale that's found closed, with the laps that it shows. A ring that was opened again before there was a shelf doesn't.
- The same ten lines are kept once, with the fewest laps that they've closed in, and closing them again doesn't move them.
- Rings are grouped by ending: "One side, after all", "It holds water", against Berit, against Jun, "Cracked through". The newest in a group comes first. A group with no ring is a blank place, and "Endings found" counts the others.
- Only Remove takes a ring off, and it asks first. The ring that your tale is closed on can't be removed. A removed ring's laps are forgotten, so it's new if you close it again.
- The shelf is saved apart from the tale, and all tabs share it. It outlasts reopening, starting over and an unreadable tale.
- A damaged shelf is set aside as `shelf.unread`, and a new one begins, though a tab that was open already saves the rings that it knew. The shelf says so until you've seen that and have then shelved a ring. A shelf that's set aside can't be got back from the page.
- Rings that were closed while storage was full may be lost at a reload, even once there's room.

Reading a ring, and links:

- A ring's link is `/?ring=` and ten digits, each of which is the key that picks that panel's line. Anything else after `ring=` says "This link doesn’t hold a ring."
- A ring is read at its link. It starts on Berit's side at panel 1, turns freely, and shows every thought, its ending, its marked conversation and only the memories that its own lines touch.
- Reading a ring or opening a link never changes your tale, and never puts that ring on your shelf.
- A ring on your shelf opens at once, and stays open if it's removed meanwhile. Any other is a gift, which asks first each time that it's opened, by a reload, Back or Forward too. While it asks, your tale and your shelf are out of sight as well, since they may share its lines.
- "Copy link" says "Link copied.", or shows the link to select if the browser won't copy.

On a phone:

- When the ring closes or is read, the ending's title, its epilogue and all of its buttons are in view without scrolling, at 390 by 664 and at 390 by 800.
- A small cue at the foot of the desk says that the conversation and the histories lie below.
- On your turn, the whole front panel, all three choices, Back and Next are in view together, at 390 by 664 and at 844 by 390.
- The ring and the desk share the first screen, side by side if the phone is held sideways. To make room, the back of the ring is cropped, and on a short upright screen the narrator makes way when the cat answers or no change is left. If a turn still doesn't fit, it scrolls above Back and Next.
- The notice that saving has failed may cover Back and Next until it's dismissed.

In any window of at least 700 by 600:

- On every panel, the whole front panel, the half twist, your three choices with their marks, Back and Next are in view together. The front panel is never smaller than at 390 by 664. If the rest of a turn doesn't fit, it scrolls above Back and Next.
- The desk stands beside the ring, whose sides are cropped if there's no room for them. It goes under the ring if the window is less than 960 wide and at least 768 high.

## What's proved

`stet prove` shows these for every tale and every conversation, with the story's tables as they're written. Apart from the last group, they're about the rules alone. That the page calls the right rule for each press, draws its answer and saves it is only tested.

Laps:

- You're Berit first, and the other person on each new lap. No lap changes a line of the other speaker's, so they say what stood at the end of your last lap as them. No move rewrites a lap that's over.
- All five lines can be picked on the first lap, and no later lap changes more than three. On your turn a line is refused only if it would be a fourth change.
- Choosing a line changes that line alone, and traveling changes none. In an open tale, Next goes on by one panel, and Back goes back by one, but not into the lap before.
- Going to a panel of an open tale ends on that panel, and leaves every line, your changes left and the lap as they were. Going to the panel that you're on changes nothing at all.
- Traveling doesn't change a closed tale. The place that's worked out for a line on a closed ring is its own panel, on its listener's side. Turning a closed ring, to there or anywhere else, is only tested.
- A closed tale has had an unchanged lap from each side, since it was last opened, and its lines can't be changed while it's closed. Finishing the second of those laps always closes it.
- Reopening changes no line and keeps your place, and the laps before it no longer count toward closing.

Effects and endings:

- Every line has a meaning after each line that can come before it, and only touches a memory of the person who hears it. Its effect depends on those two lines and the story's tables, and on nothing else that has happened in your tale.
- You hear a line when you reach its panel as its listener, or skip forward past it, and at no other time. It then counts as heard only after that same preceding line, and stays so for the rest of the tale.
- By the time that your tale closes, you've heard all ten of its lines, so its printed sheet has nothing to give away.
- A memory counts as unknown exactly until a line that you've heard has touched it, so all of Jun's are unknown on the first lap.
- The narrator's two counts are right: the lines that you've heard and that hurt, and the lines that you've yet to hear. When both are zero, no line hurts.
- An ending is one that both can live with exactly when no line hurts, and is the best one exactly when every memory is eased as well. Which of the other three it is depends exactly on who was hurt. That its title names that person is only tested.

The cat:

- Start on any of your turns, go on by Next, and take her advice on every turn where it can be taken. Then the ring closes within eight laps, counting the present one, and the first ending is the best. This is proved of `follow_her_from`, a short loop that plays that way. It doesn't cover skipping a turn by pressing a line.
- If you take her advice on your last turn of a lap, and change nothing after it, that lap can't close the ring on any ending but the best.
- If you take her advice and ask again straight away, she gives the same line.

The shelf:

- Shelving a closed tale adds its ring, with its laps, and no other ring. Shelving an open tale does nothing. The same ten lines are there once, and closing them again keeps the fewer laps and moves nothing.
- Of the shelf's rules, only removing takes a ring off, and none raises a ring's laps. Removing takes off that ring alone, and does nothing if the tale is closed on it. Saving is outside this proof, and full storage or a damaged shelf can still lose rings.
- Each ending has one group, which has exactly the rings with that ending, newest first. "Endings found" counts the endings that have a ring. The order of the groups is only tested.

Links:

- A ring's ten digits read back as exactly that ring, and no other text does. A text holds a ring exactly if it's ten digits from 1 to 3. Putting them in an address and taking them out is only tested.
- On a ring that's read, a memory counts as known exactly when one of that ring's own lines touches it.

The page, by Stet's experimental model of pages:

- Asking the cat saves nothing, so it leaves the tale as it was.
- Only these can save: Next, Back, going to a panel, picking a line, reopening, starting over, shelving a ring, removing one, and seeing the notice of a damaged shelf. What each of them writes is only tested.
- Starting over and removing a ring only happen after a yes. That it's a yes to the right question, about the right ring, is only tested.
- Turning to a line of a ring that you're reading saves nothing. That the rest of reading leaves your tale alone is only tested.
- A tale is only shelved by going on, reopening, starting over or loading the page. That it's your own tale that they shelve is only tested.
- Stet's `Dialog` and `confirm` are only used through page/modal.stet. That closing one there starts the half second is only tested.

## What's checked as it runs

A saved tale is checked against the claims on `Tale` each time that it's read. It's proved that every tale which was really played meets them, and tested that it's read back as it was saved. To pass, it has to:

- begin with the opening quarrel, and change only the player's own lines on each lap, and no more than are allowed.
- be closed exactly when two unchanged laps have passed since it was opened, and have been reopened only where it had closed.
- have heard each line that it has gone past as the listener, and none that didn't stand on a lap played as its listener.

That doesn't show that it was played. Someone who edits the text can still skip ahead, or mark such a line as heard after any of the three lines that could come before it.

A saved shelf is checked too. Each ring needs a line for every panel and at least two laps, and none may be there twice. Someone who edits the text can still add a ring that they never closed.

## What's only tested

- That the page shows those rules faithfully: the balloons, thoughts, counts, choices, histories and endings, and that an effect stays hidden until it's been heard. Besides examples, drawn games are played on the page by button, by key and by pressing lines, with reloads, and compared with a separate model after every move. Five are whole games, one for each ending, and the rest are a few moves from any point of one.
- Which meaning each pair of lines has, and which memory a meaning touches. Those are authored tables, and the tests check samples and their overall shape: every line can hurt and can be harmless, neither person can mend the quarrel alone, and 38 of the 59,049 conversations are livable, 13 of them with the best ending.
- That what the cat says of her line comes true, from generated turns, and which stopgap she prefers, from examples.
- The ring's geometry, dragging, the keys, that quick taps stop at the end of a lap, the layout on a phone and in a sample of larger windows, and where the page, a turn and a dialog are scrolled to.
- That pressing a line goes to that line's panel and no other, and brings the ring and the desk into view.
- That the second half of a double press does nothing. A line, each way back and each dialog's button are tried against both sides of the ring and every button on the screen, up to 499 ms.
- That a touch which stops a scroll leaves the tale alone, from drawn touches. Scripts in test/ try a real glide, and double taps on a slowed processor. Touch and slowness are emulated there, and no real phone has been tried.
- What a screen reader is told of a closed or read ring, which is compared with all twenty panels as they're drawn, and with the model. No real screen reader has been tried.
- That the browser keeps your place, that two tabs play one tale, and that a tale which fails its check gives way to a new one, and the player is told only then, over drawn orders of damage, moves and loads.
- That reading a ring or opening a link leaves the saved tale as it was, that a gift asks first and stays off the shelf, and that the shelf is saved, shared and set aside as it should be. Besides examples, two tabs close, remove and read rings, start over and lose their tale in drawn orders, and are compared with the model after every step.
- Copying a link, and that links which have been given away keep their lines.
- The printed sheet. All twenty panels are read back, for nine conversations that have all ninety exchanges between them, and are measured on the page. Nobody has yet cut out and glued a real one.

## The code

| In site/src | What it has |
|-|-|
| story/ | The people and their histories, the 30 lines, and the 90 ways to hear them |
| rules/ | Scripts, laps, endings, hints, the shelf and a ring's digits, with no vars or views. Start at tale.stet. The steps of the cat's proofs are in hint_lemmas.stet |
| art/ | The panels, in SVG |
| ring/ | The twisted band, and the perspective that puts the panels on it |
| page/ | The saved tale and shelf, and the controls and text around the ring. Its screens are playing.stet, reading.stet and linked.stet, and the shelf's dialog is cabinet.stet |
| print/ | The sheet to cut out |

The page uses Stet's look, icons, dialogs, toasts, shortcuts and extra/gestures. It leaves extra/zoomable, because the ring is turned and never panned or zoomed, and extra/data_table, because the conversation is a list with nothing to sort. It leaves widgets/tabs for the shelf's groups, since the blank places have to be seen beside the rest. It leaves extra/undo too, since a finished lap isn't meant to be undone.
