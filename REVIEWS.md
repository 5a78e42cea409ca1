# Reviews

## 2027-01-09, of 9eb97cb

Two bugs, both in the second half of a double press. None was found in the rules of the game.

### Bugs

**1. A double click or tap that closes a dialog can end the lap, or close the ring.**

- Input: at 1280 by 800, in a new tale, go on 19 times, to "Lap 2, panel 10 of 10". Press "Start over", and double click "Cancel", with 150 ms between the clicks on one spot.
- Right: the question goes and the tale is as it was, as it is after a single click. The player has just said to leave the tale alone, and there's no way back into a lap. README.md keeps a double click on Next, on a line and on "Back to my tale" from doing this, though it doesn't name the dialogs.
- Seen: the tale closes on "Cracked through", "Closed after 2 laps", and that ring goes on the shelf.
- On "Lap 1, panel 10 of 10" the same double click gives "Lap 2, panel 1 of 10", also at 1440 by 780 and 1920 by 1000. That ends the only lap on which all five lines can be changed.
- The shelf's "Close" does it too, by a double tap at 390 by 664 or 390 by 800, or a double click at 800 by 1000. A reload stays on lap 2.
- A double click on "Forget it all" at 1280 by 800 starts the new tale on panel 2.

**2. A double tap on a line changes what's said, or ends the lap, if the finger moves 30 pixels between the taps.**

- Input: at 390 by 664 with touch, in a new tale, go on 9 times. Scroll until the middle of "Give it here." in the conversation is 555 pixels down the screen. Tap at (115, 555), and 150 ms later at (145, 555). Both spots are on that line as it stood.
- Right: "Lap 1, panel 6 of 10", with "Give it here." still picked. README.md says "The second half of a double click or tap does nothing, wherever it lands", and TICKET.md that pressing a line never changes what's said or the lap. README.md does let "buttons elsewhere on the screen" work at once, but this tap is some 5 mm from the first, on the same line.
- Seen: "Take it with you." is picked, and still is after a reload.
- From panel 4, with "Go on, then." 625 pixels down, taps at (145, 625) and (175, 625) give "Lap 2, panel 1 of 10", and not "Lap 1, panel 10 of 10".
- With 150, 300 or 450 ms between them, taps up to 26 pixels apart counted as one press, and taps 30 or 40 apart as two.

### For the owner to decide

README.md allows each of these, but a player could lose something by it.

- **Rings that were closed while storage was full can be lost after there's room again.** With storage full, close two rings and start over. Free the storage, go on a panel, and reload. The tale's new place was saved, but the shelf is empty. The page had said "Your changes couldn't be saved on this device.", which doesn't name the shelf.
- **A shelf that's set aside can't be got back from the page.** With one bad number in it, or its text cut short, the shelf is empty and says why. The old text is only in the browser's storage.
- **A killed browser may lose a minute of play,** and so a ring that has just closed. Two tries at killing it lost nothing.

### What was tried

All of it was on the built site, in headless Chromium, with emulated touch.

- Eight random games, by keys and by pressing lines, with reloads and reopening. The place, the lines, their marks and the ending matched a model written for this review, after each of 1,163 moves. Following the cat from where each game stood gave the best ending, within seven laps. The model agrees that 38 conversations are livable, and 13 best.
- Held keys, and runs of quick taps on Next, which never ended a lap. Double presses on lines, and on the buttons that close dialogs.
- Sixteen links, most of them broken, and Back and Forward with a question open or on a page that the browser had kept.
- Two tabs closing, starting over, reading and removing. Full storage. Saved tales and shelves that were cut short, edited, or replaced and put back. A ring that's edited into the shelf is accepted, as README.md says.
- A shelf of 2,000 rings, which opens in under 4 seconds.
- Twenty turns, with the cat asked where she can be, in 19 window sizes. The front panel, the choices, Back and Next were always in view.
- Printing, which takes one page of A4 or of Letter. The fold and the twist were only followed in thought.
