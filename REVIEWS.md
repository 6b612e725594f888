# Reviews

## 2027-01-09, at beafa13

Two bugs, one of which loses work. None in the puzzles, the stamps, the notes or the hints.

### What was tried

All of it was on the built page, in Chromium.

- A separate solver read all 1,000 cases off the page. Each has exactly one solution.
- 3,135 random steps on 21 cases (rules, notes, Undo, Redo, reloads and 719 hints) agreed with a separate model of the pencil, the stamps, supposing, misfits, memos and the hint count.
- Storage that was really full, blocked, cut short, or held 3 MB of work. Two tabs, a tab kept for Back, and a killed browser. Shredding and getting it back, with another tab writing while the question was up.
- Back and Forward with a stop, a memo, a test letter or a question open. Odd addresses, double clicks, Caps Lock and the keyboard alone. Memos on twelve screen sizes, from 320 to 1,366 wide.

### Bugs

**1. Once the notice has been dismissed, moves that can't be saved are lost with no warning.**

- Input: with nothing saved, fill the site's local storage, and open junior-1 on a screen 390 by 760. Open Anchors under red, and choose Bells. "Your changes couldn't be saved on this device." appears. It covers both seal buttons, so press Dismiss to go on. Write the rest of the solution, and reload.
- Right: the page says that the later moves weren't saved either. README.md has "If a move can't be saved, the page says so".
- Seen: it said nothing more, for any move, and showed "Case closed". After the reload the book had "0 of 14 rules written". A wide screen does the same. The notice only came back after a save had succeeded and another had failed.

**2. On a narrow screen, Down can open a stop that's out of view.** This one is small.

- Input: open junior-1 or secretary-7 on a screen 390 by 760. Tab to slip 1's stop, and press Left and then Down.
- Right: slip 2 comes into view, with its open stop, as each later slip does. The focus shouldn't be on something that can't be seen.
- Seen: the panel says "Slip 2, stop 1" and the focus is there, but slip 1 still fills the screen, and only the stop's edge shows. It's the same at 360 and 430 wide. At 500, in secretary-7, stop 1 of slips 4, 6, 8 and 10 is mostly cut off.

### For the owner to decide

README.md names each of these, so they aren't counted as bugs.

- **One change in another tab drops all of a case's unsaved rules.** With storage full, one tab had 13 rules in junior-1, of which one was saved. A second tab erased that one, which could be saved since it took less room. The first tab went to 0 rules, with no Undo and no word of why. Should it keep the rules that the other tab didn't touch?
- **A wrong note makes a second slip's hint cost more.** In junior-1, press "Hint for slip 1", shortlist blue at slip 2, stop 2, and press "Hint for slip 4". The memo is on slip 2, and the count is 2. The ticket says that asking about a second slip before a rule changes is free. This is README.md's open question.
- **A killed browser loses recent work.** Two rules, written a second before the kill, were gone.
- **Two tabs that save at once lose a save, even on different cases.** That happened 10 times in 10 at the same instant, once at 5 ms apart, and never at 50 ms. One person is unlikely to manage it.
- **A slip's hint can find nothing, and be counted, when the slip does settle something.** In junior-3, with nothing written, slip 5 alone forces Hats under red to go to Ink, though it takes looking ahead. That was the only one among 225 such memos, in the first 40 cases of each grade.
