# Reviews

## 2027-01-09, at beafa13

Two bugs, one of which loses work. None in the puzzles, the stamps, the notes or the hints.

### What was tried

All of it was on the built page, in Chromium.

- A separate solver read all 1,000 cases off the page. Each has exactly one solution.
- 3,135 random steps on 21 cases (rules, notes, Undo, Redo, reloads and 719 hints) agreed with a separate model of the pencil, the stamps, supposing, misfits, memos and the hint count.
- Storage that was really full, blocked, cut short, or held 3 MB of work. Two tabs, a tab kept for Back, and a killed browser. Shredding and getting it back, with another tab writing while the question was up.
- Back and Forward with a stop, a memo, a test letter or a question open. Odd addresses, double clicks, Caps Lock and the keyboard alone. Memos on twelve screen sizes, from 320 to 1,366 wide.

### Bugs

**1. Once the notice has been dismissed, moves that can't be saved are lost with no warning.**

- Input: with nothing saved, fill the site's local storage, and open junior-1 on a screen 390 by 760. Open Anchors under red, and choose Bells. "Your changes couldn't be saved on this device." appears. It covers both seal buttons, so press Dismiss to go on. Write the rest of the solution, and reload.
- Right: the page says that the later moves weren't saved either. README.md has "If a move can't be saved, the page says so".
- Seen: it said nothing more, for any move, and showed "Case closed". After the reload the book had "0 of 14 rules written". A wide screen does the same. The notice only came back after a save had succeeded and another had failed.

**2. On a narrow screen, Down can open a stop that's out of view.** This one is small.

- Input: open junior-1 or secretary-7 on a screen 390 by 760. Tab to slip 1's stop, and press Left and then Down.
- Right: slip 2 comes into view, with its open stop, as each later slip does. The focus shouldn't be on something that can't be seen.
- Seen: the panel says "Slip 2, stop 1" and the focus is there, but slip 1 still fills the screen, and only the stop's edge shows. It's the same at 360 and 430 wide. At 500, in secretary-7, stop 1 of slips 4, 6, 8 and 10 is mostly cut off.

### For the owner to decide

README.md names each of these, so they aren't counted as bugs.

- **One change in another tab drops all of a case's unsaved rules.** With storage full, one tab had 13 rules in junior-1, of which one was saved. A second tab erased that one, which could be saved since it took less room. The first tab went to 0 rules, with no Undo and no word of why. Should it keep the rules that the other tab didn't touch?
- **A wrong note makes a second slip's hint cost more.** In junior-1, press "Hint for slip 1", shortlist blue at slip 2, stop 2, and press "Hint for slip 4". The memo is on slip 2, and the count is 2. The ticket says that asking about a second slip before a rule changes is free. This is README.md's open question.
- **A killed browser loses recent work.** Two rules, written a second before the kill, were gone.
- **Two tabs that save at once lose a save, even on different cases.** That happened 10 times in 10 at the same instant, once at 5 ms apart, and never at 50 ms. One person is unlikely to manage it.
- **A slip's hint can find nothing, and be counted, when the slip does settle something.** In junior-3, with nothing written, slip 5 alone forces Hats under red to go to Ink, though it takes looking ahead. That was the only one among 225 such memos, in the first 40 cases of each grade.

## 2027-01-09, a second look, at dde47ed

Two small bugs, both in how the page fits a screen. Neither loses work or gives a wrong answer. The code hasn't changed since the review above, so its bugs and questions stand, and weren't tried again.

### What was tried

All of it was on the built page, in Chromium. "Phone" means Chromium's emulation of one, with touch, and not a real device.

- 660 test letters on six cases, with rules rewritten, erased, undone and redone while they traveled. Each trail, report and arrow on the map agreed with a separate model.
- Opening a rule or a stop, hints, Test and closing a case, on 18 screens: phones upright and on their sides, tablets, and short laptop windows. High contrast and dark mode.
- 2,500 random presses, keys, scrolls, changes of screen and changes of case. Nothing panicked.
- Keys behind each of the three dialogs, held keys, French and Russian keyboards, and where Tab goes after a button disappears.
- Opening all 1,000 cases. No two are alike, and none took a tenth of a second. The cabinet and the next-case links with all of them closed, and all but two. A damaged record of the last case opened.

### Bugs

**1. On a phone, the first tap on "On to case 2" misses.**

- Input: with nothing saved, open junior-1 on a phone 390 by 760. Tap in the solution, ending with Ink under blue: Ar>Bb Ab>Db Br>Ab Bb>Cb Dr>Eb Db>Ar Eb>Fr Fb>Ib Gr>Hb Gb>Dr Hr>Er Hb>Ib Ir>Fb Ib>Hr. Wait three seconds, and tap the middle of "On to case 2".
- Right: case 2 opens, since that's the button under the finger.
- Seen: once "Case closed" appears, the page is 427 wide, and the pinned slip's heading is cut off above the screen. At the tap, the page goes back to 390 and jumps down 73 pixels, so the click lands on the text above the button. A second tap, at its new place, works. It's the same at 360 by 640, 375 by 667 and 412 by 783. It didn't happen with reduced motion, or with a mouse in a narrow window.

**2. In a wide but short window, a rule opens with its choices out of view.**

- Input: open junior-1 in a window 1,280 by 585, which is about what a 1080p laptop leaves at 150% scaling. Click Anchors under red.
- Right: its ministries and seals can be seen. An open stop's choices are brought into view in the same window, and so are a rule's at 1,179 wide.
- Seen: the seal buttons are wholly below the window's edge, and the ministries partly. At 1,280 by 551 no choice shows at all, whether the rule is opened from the book, a slip or the map. At 1,366 by 625 the seals are more than half cut off. The player has to scroll the book's column to write a rule with the mouse.

### For the owner to decide

- **A test letter's report can be out of view.** At 1,366 by 657 or shorter, Test on a slip shows the map, but "Held at Anchors under red. Write that rule, and it will carry on." is below the window's edge. So the letter just sits there, with no reason in sight. A phone on its side does the same. Should Test bring the report into view too?
