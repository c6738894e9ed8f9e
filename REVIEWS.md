# Reviews

## 2027-01-09, at 6e2297a

**No bug was found.** There are seven things below for the owner to decide.

### What was tried

All but the last of these used the built page in Chromium.

- **The rules, against a model written for this review.** In 38 cases (1 to 20, 9998, 9999 and 16 at random), it agreed with each par, with each seating after real and rehearsed moves, with 672 reasons word for word, and with 37 hints' counts.
- **Phones.** At 390×700 and 844×390, by mouse and by touch, six of the longest reasons that the model found share the screen with the table and Next, in real replays and rehearsed ones.
- **Doing things twice, or out of turn.** Double clicks on buttons that move or vanish, at eight sizes. Keys in the dark, in a dialog and during a drag. Changing an earlier step, and starting over and getting the game back.
- **Saves.** Two tabs, a frozen tab, one brought back by Back, damaged saves, full storage (the page warns), a killed browser, and odd numbers in the address. A save with 2,000 blackouts and every cold case opens in about a second, and its casebook in four.
- `stet run slow/all_cases.stet` makes all 9999 cases, unchanged.

### For the owner to decide

None of these is counted as a bug, since each is either described in README.md or could fairly be wanted. Each was seen, and the first six can cost a player some work.

1. **Should progress outlast a browser crash?** In case 1, play chair 1, wait a second after the verdict, and kill the browser. On the next visit the case has no blackouts and no stars, and nothing says so. Killed 70 seconds after, it kept both. README.md doesn't give this limit.
2. **Should holding U, or double-clicking Undo, take back more than one thing?** There's no redo. Solve case 3, press Play again, and hold U: the game comes back, and is then undone to nothing, though its stars stay. In a rehearsal of chairs 1, 2 and 3, a double click on Undo removes two steps. README.md says that "the second half of a double click never removes a step", which is true of Remove but not of Undo.
3. **Should damage that leaves a readable save be reported?** Neither of these gives a notice.
   - `{"latest":3,"files":[[3,{"moves":[],"stars":0,"erasef":[{"sit":0}],"stepz":[{"move":{"sit":0}}]}]]}` loses the rehearsal, and the game that Undo would bring back.
   - `{"latest":1,"files":[[1,{"moves":[{"sit":0}]}]]}` shows case 1 solved in par, but the casebook gives it no stars.
4. **Should one lost bracket cost every star?** `{"latest":1,"files":[[1,{"moves":[{"sit":0}],"stars":3}],[2,{"moves":[],"stars":3]]}` starts afresh with a notice, though case 1's entry is sound. An earlier ticket accepted this.
5. **If two entries have one number, should the longer game win even over a solved one?** With `{"latest":1,"files":[[1,{"moves":[{"sit":0}],"stars":3}],[1,{"moves":[{"sit":2},{"sit":3}],"stars":0}]]}`, case 1's solution gives way to two blackouts that don't solve it. There's a notice.
6. **Does it matter that tabs which save at the same instant lose a move, even in different cases?** With cases 3 and 9 open, a script pressed Lights out in both in the same millisecond. A blackout was lost in 10 tries of 10, with no notice. At 5, 20 and 100 ms apart, none was lost in 10 tries each, so a person is unlikely to meet this.
7. **The two questions of wording in README.md are still open.** The Professor gets "her old chair" where the ticket's fourth case has "his", and three sentences about the old chair aren't the ticket's. Every one that was read back was true.
