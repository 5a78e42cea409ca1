# Reviews

## 2027-01-09, of 9eb97cb

Two bugs, both in the second half of a double press. None was found in the rules of the game.

### Bugs

**1. A double click or tap that closes a dialog can end the lap, or close the ring.**

- Input: at 1280 by 800, in a new tale, go on 19 times, to "Lap 2, panel 10 of 10". Press "Start over", and double click "Cancel", with 150 ms between the clicks on one spot.
- Right: the question goes and the tale is as it was, as it is after a single click. The player has just said to leave the tale alone, and there's no way back into a lap. README.md keeps a double click on Next, on a line and on "Back to my tale" from doing this, though it doesn't name the dialogs.
- Seen: the tale closes on "Cracked through", "Closed after 2 laps", and that ring goes on the shelf.
- On "Lap 1, panel 10 of 10" the same double click gives "Lap 2, panel 1 of 10", also at 1440 by 780 and 1920 by 1000. That ends the only lap on which all five lines can be changed.
- The shelf's "Close" does it too, by a double tap at 390 by 664 or 390 by 800, or a double click at 800 by 1000. A reload stays on lap 2.
- A double click on "Forget it all" at 1280 by 800 starts the new tale on panel 2.

**2. A double tap on a line changes what's said, or ends the lap, if the finger moves 30 pixels between the taps.**

- Input: at 390 by 664 with touch, in a new tale, go on 9 times. Scroll until the middle of "Give it here." in the conversation is 555 pixels down the screen. Tap at (115, 555), and 150 ms later at (145, 555). Both spots are on that line as it stood.
- Right: "Lap 1, panel 6 of 10", with "Give it here." still picked. README.md says "The second half of a double click or tap does nothing, wherever it lands", and TICKET.md that pressing a line never changes what's said or the lap. README.md does let "buttons elsewhere on the screen" work at once, but this tap is some 5 mm from the first, on the same line.
- Seen: "Take it with you." is picked, and still is after a reload.
- From panel 4, with "Go on, then." 625 pixels down, taps at (145, 625) and (175, 625) give "Lap 2, panel 1 of 10", and not "Lap 1, panel 10 of 10".
- With 150, 300 or 450 ms between them, taps up to 26 pixels apart counted as one press, and taps 30 or 40 apart as two.

### For the owner to decide

README.md allows each of these, but a player could lose something by it.

- **Rings that were closed while storage was full can be lost after there's room again.** With storage full, close two rings and start over. Free the storage, go on a panel, and reload. The tale's new place was saved, but the shelf is empty. The page had said "Your changes couldn't be saved on this device.", which doesn't name the shelf.
- **A shelf that's set aside can't be got back from the page.** With one bad number in it, or its text cut short, the shelf is empty and says why. The old text is only in the browser's storage.
- **A killed browser may lose a minute of play,** and so a ring that has just closed. Two tries at killing it lost nothing.

### What was tried

All of it was on the built site, in headless Chromium, with emulated touch.

- Eight random games, by keys and by pressing lines, with reloads and reopening. The place, the lines, their marks and the ending matched a model written for this review, after each of 1,163 moves. Following the cat from where each game stood gave the best ending, within seven laps. The model agrees that 38 conversations are livable, and 13 best.
- Held keys, and runs of quick taps on Next, which never ended a lap. Double presses on lines, and on the buttons that close dialogs.
- Sixteen links, most of them broken, and Back and Forward with a question open or on a page that the browser had kept.
- Two tabs closing, starting over, reading and removing. Full storage. Saved tales and shelves that were cut short, edited, or replaced and put back. A ring that's edited into the shelf is accepted, as README.md says.
- A shelf of 2,000 rings, which opens in under 4 seconds.
- Twenty turns, with the cat asked where she can be, in 19 window sizes. The front panel, the choices, Back and Next were always in view.
- Printing, which takes one page of A4 or of Letter. The fold and the twist were only followed in thought.

## 2027-01-09, a second look, of 18554da

Two more bugs, both by touch. The code is the same as above, so those two bugs still stand.

### Bugs

**1. On a slow phone, a double tap on one spot of a line changes what's said, ends the lap or closes the ring.**

- Input: at 390 by 664 with touch, in a new tale, go on 13 times, to "Lap 2, panel 4 of 10". Scroll until the middle of "Go on, then." in the conversation is 625 pixels down the screen. Slow the processor 4 times, by Chromium's CPU throttling. Tap twice at (145, 625), for 40 ms each with 150 ms between. Send the second tap on time, without waiting for the page to answer the first.
- Right: "Lap 2, panel 10 of 10", as it is at full speed. TICKET.md says that a double tap on a line counts as one press, and that pressing a line never changes what's said or the lap. The finger doesn't move here, as it did in bug 2 above.
- Seen: "Closed after 2 laps", and the ring goes on the shelf. From "Lap 1, panel 4 of 10" it gives "Lap 2, panel 1 of 10". Each happened three times in three, slowed 4 or 6 times.
- TICKET.md's case 6 fails too, with "Give it here." 555 pixels down and both taps at (115, 555). "Take it with you." is picked, and still is after a reload. It fails when slowed 4, 6 or 10 times, and passes when slowed twice.
- Slowed 6 times, a double tap on the middle of "Back to my tale" changes the tale as well. With the tale on "Lap 1, panel 10 of 10", it picks "Who’s going to light the kiln?" README.md says that its second half does nothing.
- A double click by mouse was right at each speed tried.

**2. Touching the ring to stop the page from scrolling ends the lap, or closes the ring.**

- Input: at 390 by 664 with touch, in a new tale, go on 9 times, and scroll 520 pixels down to the conversation. Flick back up, from (340, 300) to (340, 550). While the page is still gliding, 60 ms after the finger lifts, touch (345, 120) to stop it.
- Right: the page stops, and it's still "Lap 1, panel 10 of 10". That touch isn't a press: when it lands on "Become Jun" or on a choice, it only stops the page. A player who checks the conversation before ending a lap has to scroll back this way, and there's no way back into a lap.
- Seen: "Lap 2, panel 1 of 10", four times in four, and also after a reload. From "Lap 2, panel 10 of 10" it gives "Closed after 2 laps", and the ring goes on the shelf. On the ring's left side it goes back a panel.

### For the owner to decide

- **Taking the cat's advice on all five turns can close the ring on the worst ending,** if you take them out of order. README.md says that her proof doesn't cover pressing a line, but its rule has no such limit. Leave Berit's lines alone. On lap 2 press keys 2, 1 and 1 on panels 3, 5 and 7, and on lap 4 key 1 on panel 1. On lap 6 press key 1 on panel 3. Then go to panels 9, 7, 5, 3 and 1 by their lines, and take her advice on each. Press the tenth line and "Close the ring", and it's "Cracked through". The ring can be opened again.
- **The notice that saving has failed covers Back and Next on a phone.** With storage full or blocked, it hides all of both at 390 by 664, and all of Back at 844 by 390. It stays until it's dismissed, and comes again when the ring closes. README.md says that both are in view.
- **A screen reader gets no thoughts from a closed ring, or one that's being read.** After pressing a line, the thought isn't in Chromium's accessibility tree, and going on a panel changes no text there. In an open tale, the desk gives the thought.

### What was tried

All of it was on the built site, in headless Chromium, with emulated touch. No real phone was tried.

- A slowed processor, under double presses and under runs of taps on Next. The runs stopped on panel 10.
- Scrolling from the ring, slanting swipes, pinches, panning while zoomed, two fingers, a pull that comes back, and a drag that leaves the ring.
- Keys behind the shelf, the help and both questions, also after Tab and after a ring is removed. Held Enter, modifier keys, the number pad, and presses outside a dialog.
- Blocked storage, and storage that another tab clears. Closing, reopening, removing and reading with storage full, which lost nothing while the page stayed open.
- A tale of 1,000 laps, which is as quick as one of 100.
- The cat on each of the 13 best conversations, in a model. She never heads away from one.
- Two laps with no change left and the cat asked, and three endings, in 17 window sizes, many at the layout's breakpoints. Nothing that README.md promises was out of view. High contrast was readable too.
- All 90 thoughts and 30 lines fit their boxes. The sheet prints clean from a phone's scrolled preview, in dark mode, and with a toast or the storage notice showing.
