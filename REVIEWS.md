# Reviews

## 2027-01-09, at 6e2297a

**No bug was found.** There are seven things below for the owner to decide.

### What was tried

All but the last of these used the built page in Chromium.

- **The rules, against a model written for this review.** In 38 cases (1 to 20, 9998, 9999 and 16 at random), it agreed with each par, with each seating after real and rehearsed moves, with 672 reasons word for word, and with 37 hints' counts.
- **Phones.** At 390×700 and 844×390, by mouse and by touch, six of the longest reasons that the model found share the screen with the table and Next, in real replays and rehearsed ones.
- **Doing things twice, or out of turn.** Double clicks on buttons that move or vanish, at eight sizes. Keys in the dark, in a dialog and during a drag. Changing an earlier step, and starting over and getting the game back.
- **Saves.** Two tabs, a frozen tab, one brought back by Back, damaged saves, full storage (the page warns), a killed browser, and odd numbers in the address. A save with 2,000 blackouts and every cold case opens in about a second, and its casebook in four.
- `stet run slow/all_cases.stet` makes all 9999 cases, unchanged.

### For the owner to decide

None of these is counted as a bug, since each is either described in README.md or could fairly be wanted. Each was seen, and the first six can cost a player some work.

1. **Should progress outlast a browser crash?** In case 1, play chair 1, wait a second after the verdict, and kill the browser. On the next visit the case has no blackouts and no stars, and nothing says so. Killed 70 seconds after, it kept both. README.md doesn't give this limit.
2. **Should holding U, or double-clicking Undo, take back more than one thing?** There's no redo. Solve case 3, press Play again, and hold U: the game comes back, and is then undone to nothing, though its stars stay. In a rehearsal of chairs 1, 2 and 3, a double click on Undo removes two steps. README.md says that "the second half of a double click never removes a step", which is true of Remove but not of Undo.
3. **Should damage that leaves a readable save be reported?** Neither of these gives a notice.
   - `{"latest":3,"files":[[3,{"moves":[],"stars":0,"erasef":[{"sit":0}],"stepz":[{"move":{"sit":0}}]}]]}` loses the rehearsal, and the game that Undo would bring back.
   - `{"latest":1,"files":[[1,{"moves":[{"sit":0}]}]]}` shows case 1 solved in par, but the casebook gives it no stars.
4. **Should one lost bracket cost every star?** `{"latest":1,"files":[[1,{"moves":[{"sit":0}],"stars":3}],[2,{"moves":[],"stars":3]]}` starts afresh with a notice, though case 1's entry is sound. An earlier ticket accepted this.
5. **If two entries have one number, should the longer game win even over a solved one?** With `{"latest":1,"files":[[1,{"moves":[{"sit":0}],"stars":3}],[1,{"moves":[{"sit":2},{"sit":3}],"stars":0}]]}`, case 1's solution gives way to two blackouts that don't solve it. There's a notice.
6. **Does it matter that tabs which save at the same instant lose a move, even in different cases?** With cases 3 and 9 open, a script pressed Lights out in both in the same millisecond. A blackout was lost in 10 tries of 10, with no notice. At 5, 20 and 100 ms apart, none was lost in 10 tries each, so a person is unlikely to meet this.
7. **The two questions of wording in README.md are still open.** The Professor gets "her old chair" where the ticket's fourth case has "his", and three sentences about the old chair aren't the ticket's. Every one that was read back was true.

## 2027-01-09, a second review, at eeca275

**Two bugs were found, both in how the page is shown.** Neither loses a move or a star, and no rule was found wrong. The first review's seven questions are still open, and there are four more.

### Bugs

1. **In high-contrast mode, every score looks like three stars.**
   - *Input:* turn on forced colors, as a Windows contrast theme does. (This was Chromium's emulation of `forced-colors: active`.) With nothing saved, open the casebook. Then, in case 1, play chairs 3, 4, 3 and 1.
   - *Right answer:* the casebook shows no stars, and the verdict shows one. README.md gives one star to a solution that's more than two over par.
   - *What it did:* the casebook shows three bright stars for each of cases 2 to 10, which have never been played. Only the open case's row is right, so there's no telling which others are solved. The verdict reads "★★★ Solved in 4 blackouts. It can be done in 1.", with all three stars alike, in a light theme or a dark one. The labels for screen readers are right.
2. **On a small phone held sideways, the prompt and buttons run off the screen.**
   - *Input:* at 667×375, the size of an iPhone SE, play chair 1 in case 3 and press Hint. Or just open case 3 at 568×320.
   - *Right answer:* the words and buttons stay in their box and on the screen, as they do at 740×360 and 320×568. No ticket names these sizes, but the page has a layout for phones held sideways, and no owner would want its controls cut off.
   - *What it did:* at 667×375 the page grows to 703 pixels wide. The prompt is cut off in the word "object", and Rehearse and Show me spill out of the box and are cut off too. At 568×320, Hint and most of Rehearse are off the screen from the start. They can be reached by scrolling sideways. With a hint showing, the page was too wide at each width tried from 568 to 720. The font was Liberation Serif, and another would move these numbers.

### What was tried

All of it used the built page in Chromium.

- **Random play by mouse, touch and keys, against a new model.** There were 77 sessions at nine sizes, with about 4,000 actions, of which 307 were drags and 222 were hints. After each action, the people, objects and ticks were read from where they're drawn. So were the distances, wedge and arrow at 2,814 moments of replays. All agreed. Six sessions ended early at a click that missed: four from question 1 below, and two on the over-wide page of bug 2.
- **Double taps,** at 18 phone and tablet sizes. In eight solved cases, Play again never left Lights out under the finger, which would have ended the offer.
- **Other settings.** A light theme, forced colors, reduced motion, blocked storage (it plays, and warns), Caps Lock, the number pad, and winning by Tab and Enter alone. With the processor slowed six times, each of 27 cases of par 4 opened and gave a hint in about a second or less.
- **Addresses.** The site in a subfolder, an address with other parameters, and Back and Forward in the dark, including the darkness of Play it.

### For the owner to decide

1. **Should a tooltip take a click that's meant for the button under it?** Play three blackouts, rest the mouse on the notebook's first Replay button until its tooltip shows, and move briskly down to the second. The tooltip stays, covering that button, and a click does nothing. Moving slowly works.
2. **Should a drop on an occupied place, or off the table, call the drag off?** In case 3, drag the cat from chair 8 straight onto the trifle at chair 2. The plan becomes "Move the cat to chair 1", a place that it only passed. Dropped on the Hint button, it's planned for chair 3. The prompt does say so.
3. **Should the game be playable by screen reader?** Its text gives the suspects' and the objects' chairs, but not the detective's, the fire's or the window's. In case 4, two suspects edge toward the fire, and nothing says that it's behind chair 8 until a replay does. No real screen reader was used, only Chromium's accessibility tree.
4. **Should the keys work on other keyboards?** With the events that a Russian layout sends, the S key doesn't pick up the sherry. With a French layout's, the 2 key needs Shift.
