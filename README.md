# Through Nine Ministries

This is a deduction puzzle about a bureaucracy that has lost its rule book. Each of nine ministries reads a letter's wax seal, replaces it, and sends the letter to a neighbor. From a few smudged tracking slips, and complaints about letters that circled forever, you work out every rule.

It's a page of HTML and SVG, written in Stet. To play, run the first of these in this folder.

    stet run --watch    # serves the page at http://127.0.0.1:8080
    stet release        # writes the site to site/dist

## An example

1. Open http://127.0.0.1:8080/?case=junior-1. On a first visit, the rule book says "0 of 14 rules written".
2. Read the slip headed "No. 1 Delivered to Delays". Each stop shows a ministry's initial and the seal that the letter arrived in. Stop 1 is Anchors under red. Stop 2 has a blue seal, but its ministry is missing. Stop 3 is at Clocks.
3. Look at the map. Letters only go next door, and only Bells is next to both Anchors and Clocks. So Anchors must send red letters to Bells, resealed in blue.
4. In the book, click the blank in the row for Anchors and the column for Red. "When Anchors gets a red seal…" opens. Choose Bells, and then Blue.

The book now says "1 of 14 rules written", and that cell reads "→ Bells" with a blue seal. Stop 2 of the slip has a B in pencil, and the map has a new arrow from Anchors to Bells. The slip has no stamp yet.

## The rules of the game

- The ministries stand three by three. Neighbors are side by side, or one above the other.
- Each ministry has one rule for each seal, which names a neighbor and a new seal. A few rules come printed, and can't be changed.
- A letter has an address, and stops when it first gets there. If it comes back to a ministry with the same seal before that, it circles forever.
- A slip always shows where its letter was posted, under which seal, and how many stops it made. A delivery shows its final seal, and a complaint shows the stop that the letter came back to.
- A slip is stamped Explained when your book sends its letter as the slip says, and Disputed when the two clash. The case is closed when every slip is Explained, and only one book does that.

There are 250 cases in each of four grades, with two to four seals. The page's address names the case, as in `?case=registrar-12`, so you can share it.

## Playing

### Writing rules

Pick a blank in the book, a whole stop on a slip or a ministry on the map, and choose the next ministry and the new seal. Half a rule will do until you know more. Your rules appear as arrows on the map, and in pencil on the slips.

**Test** sends a letter through the rules so far. The letter is held at a rule that isn't finished, and carries on when it is.

**Undo** takes back half a rule, or one change to your notes, at a time. It goes as far as when the case was opened, or when another tab last changed its rules or notes. **Start over** asks first, and then clears both the rules and the notes.

### Taking notes

Click a stop, and give each half that the Post Office didn't record a shortlist of ministries or seals. Choosing one adds it, or takes it off again. A whole stop opens its rule instead, which then has a button for that stop's notes. A stop or a rule is open, never both.

Notes never change a rule, a pencil mark, a stamp, a test letter, or whether the case closes. A case that has only notes counts as begun.

- **A shortlist of one is supposed,** if neither the record nor the pencil gives that half, and is drawn in a dashed box. Your rules carry on from there as the pencil does, and what they fill is supposed too.
- **A longer shortlist shows small** while its half is unknown, and as a count if it has over four ministries.
- **A slip with no stamp says where its notes don't fit.** That's at a penciled or supposed half that its shortlist leaves out, or wherever the slip would be disputed if its supposed halves had been recorded. It names the lowest such stop, even if that's the start of a loop, which a dispute would come to last. A stop that repeats, or is delivered too early, is named itself, whatever its rule would do next.
- **An Explained slip shows no notes, and takes none.** They come back if it loses that stamp.

### Asking for hints

**Hint** answers in a memo, and each slip that has no stamp has its own hint button, beside Test. There's one memo at a time, and asking changes no rule and no note. Either button points out the first of these that it finds:

1. It names a wrong rule, wherever that is.
2. It names the first wrong note on any slip that isn't Explained, and opens its stop. A note is wrong if it leaves out what really happened.
3. It names the easiest next step, which a slip's button looks for on that slip alone. The memo says where to look, and gives the answer only if you press Tell me, Hint or that slip's button.

A slip's button replaces any memo but one about a step on that slip. If the slip has no step to offer, its memo says so, and Look elsewhere or Hint replaces that with Hint's own memo.

A memo goes when you dismiss it, or when the rules or the case change. One about a note also goes when that note is no longer wrong. Notes don't affect other hints, or dismiss them.

A closed case says how many hints it took, and that count never changes afterward. Both buttons count alike, even when a slip has nothing to offer. A hint is free if the case's rules are exactly what they were at its last counted hint, even after a reload or in another tab. For a hint about notes, the notes have to be what they were too. A free hint is still given in full.

### Keys and screen readers

With a rule or a stop open, A to I choose a ministry, 1 to 4 choose a seal, Backspace clears it, and Escape closes it. A question mark does what Hint does.

With a rule open, the arrows move through the book. Tab reaches one stop on each slip, and from there the arrows go left and right along a slip, and up and down between slips. They open each stop that they reach, whole or not.

A screen reader tells evidence from guesses. A stop says which of its known halves are in pencil and which are supposed, and lists every choice on a longer shortlist, with "or" between each two. A printed rule says that it's printed.

### What stays in view

On a phone 360 by 640, in a window 1,280 by 551, and on anything larger, what you've just opened or asked for is in view and uncovered.

- A rule or a stop opens with all of its choices in view, along with the cell, stop or ministry that you chose, or that an arrow reached. A rule that a hint opens is in view with its memo. Passing messages go at the top of the screen, clear of the choices.
- Either Test button brings the report into view, with as much of the map as fits above it. Room is kept for the whole journey, so the report stays put as the letter travels, and the page doesn't scroll again.
- A closed case shows its certificate, and the page keeps the screen's width.

## Saved work

Your work is kept in the browser, and shared between tabs.

**If a move can't be saved,** the tab keeps it, and a bar across the top of the screen says "Your changes couldn't be saved on this device." A screen reader is told when it appears, and the page moves down so that it covers nothing. The bar can't be dismissed. It stays through scrolling, dialogs and other cases, and goes when the tab has nothing left to save.

**Once there's room,** that tab's next move saves all of its work, and keeps what other tabs saved meanwhile. If another tab has saved different rules for the same case, those replace the unsaved ones. The same goes for notes, which are judged apart from the rules. A closed stamp from either tab is kept, with the count that it was given for. Otherwise the two tabs' hints add up, and one that both have just asked for counts once.

**If a case's saved record can't be read,** that case opens as new, and the others are untouched. They all open as new only if the saved text can't be read as a whole. A tab that's already open shows the same, apart from any case that it has unsaved work on. Either way, another such bar says "Some saved work couldn't be read.", until you dismiss it. The damaged text is set aside before a save replaces it, under `nine-ministries.files.unread`, or `.unread.2` and so on if that's taken. If there's no room for that, the save fails.

**If an entry can be read but breaks the rules,** it's left out quietly. So is all of a stop's note, if there's no such stop, or it lists a recorded half or a seal that isn't in use.

## Limits

- Stet's pages are experimental, and this one has only been tried in Chromium. No real phone or screen reader has been tried.
- A browser that's killed may lose its last minute of work.
- Two tabs that save within a few milliseconds can lose one of those saves, since browsers have no lock for that.
- In a short, narrow window, passing messages can cover the open rule's cell while they last.
- If the bar about unreadable work appears while a rule is open, it can push that rule's cell under its choices.

## What's proved

`stet prove --thorough` proves these of the functions in site/src/rules. The last two are about the page, and rely on Stet's experimental model of one.

- **The same ministry and seal always give the same result.** A rule can name any neighbor and any seal that's in use, and nothing else.
- **A letter circles forever exactly when it repeats a ministry with the same seal.** Any other is delivered, or held at an unfinished rule. Working out a journey always ends.
- **A case that passes the setter's check has exactly one solution, and writing that closes it.** Its slips exercise every blank rule. Their first stops are whole, as are a delivery's last stop and every printed rule.
- **Writing or erasing an allowed rule changes that rule and no other.** Nothing that's written or loaded can change a printed rule.
- **Stamps don't mislead.** A slip is Explained exactly when the book sends its letter as it says, and is never Disputed while the book could still be finished to explain it. A full book stamps every slip.
- **If your rules are right, the pencil marks are true.** Each comes from a rule, so a wrong rule can leave false marks, even on an Explained slip.
- **A dispute's reason is true,** and can be seen at the stops that it names. A test letter does just what it says, unless it's held first, and filling in the book can't make it untrue of a letter that keeps to the slip that far. This doesn't cover "Your book sends it round again".
- **What's noted reaches its stop,** and changes no other note. Nothing that's loaded puts a shortlist on a recorded half, or lists a seal that isn't in use.
- **Supposing keeps the record and the pencil,** and fills any other half that has a shortlist of one.
- **A slip with no stamp names the lowest stop that doesn't fit,** exactly when a shortlist leaves out a penciled or supposed half, or the book clashes with the supposed stops.
- **Right notes never mislead.** If the rules are right too, then all that's supposed really happened, the notes fit every slip, and no hint is about them.
- **Hints don't lie.** A wrong rule comes first, then the first wrong note, and then a step, which notes don't affect. A rule that's called wrong is wrong. A suggested rule is right, isn't in the book yet, and is forced by the book and the named slip, whose letter really takes that step. No hint is about a printed rule.
- **A slip's own step is on that slip,** and is the first in rank of those found there. "Can't find anything new" doesn't mean that there's nothing to find.
- **Counting a hint adds one, unless it's free or the case is closed,** and changes no rule and no note.
- **Merging two tabs' work** keeps the rules, the notes and a closed stamp as "Saved work" says. If both tabs closed the case, the saved count is kept.
- **No two cases share a code,** such as `junior-1`.
- **Asking about a slip changes saved work only through the function that counts a hint.**
- **Start over only runs after a yes** to a question.

## What's only tested

`stet test --thorough --scripts` tries the rest.

- **The setter tries again until a case passes its check,** each time that one is opened. Tests set all 1,000, check them against their grades, and pin them as published, in native code and in JavaScript. For fifteen, a separate brute-force search confirms the one solution.
- **The page draws what the rules say.** "One solution" holds for the player only if it does. One case of each grade is checked for its slips, its printed rules, its memos, its closing and what a screen reader calls pencil.
- **Clicks and keys reach the rules.** Rules, notes, Undo, Redo, Start over and reloading agree with a plain model over 560 random steps.
- **"Your book sends it round again"** depends on the rule that it blames, which closes a complaint's loop.
- **Notes leave the book's results alone.** Tests also cover how far the rules carry on from a supposed stop, and that a clash there would be a dispute if it had been recorded.
- **Hints find and rank a next step** whenever the book is unfinished and right. They finish all 1,000 cases with no guessing. On a sample, they do so from part way through, or by asking each slip in turn, and a slip gives Hint's own step if it has that one.
- **The right presses are counted as hints,** and the count is fetched and saved again. The proofs about counting and merging also take on trust the code that tells whether rules or notes have changed.
- **Work is saved and loaded, and a failed save is reported.** Each move builds on the newest saved work, even in a tab that was asleep. Two tabs agree with a plain model over 520 random steps as storage fills and empties, including when they merge and how their hints add up. Nineteen kinds of damage are tried, and five ways for a tab to come upon it.
- **Things stay in view** on the smallest screen of each layout, and some others. A script, test/phone.mjs, emulates a phone to check that no animation widens the page, and that one tap goes on to the next case.
- **All else that the page draws and does** is only tested too, including the example above.

## The code

**site/src/rules** has the game, with no state or views. Read town, mark, book, journey and slip first. Then deduction reasons about slips, puzzle certifies a case, and setter invents one. Notes are in note, and what follows from them is in supposing. The player's work on a case, and how its hints are counted, is in case_file.

**site/src/state** has what the page knows, and all that changes it.

| File | What it has |
|-|-|
| address | which case is open |
| archive | every case's saved work |
| desk | the open case, and what follows from the work on it |
| editor | which rule or stop is open |
| moves | writing rules and notes, and closing the case |
| history | the steps of Undo and Redo |
| hints, post, keys | the memo, the test letter and the keyboard |
| scrolling, ids | what's scrolled into view and when, and the elements' ids |

**site/src/views** has what's drawn, each with its styles and its page tests. Shared styles are in site/style.css. What each layout pins, and every margin for scrolling, is in site/scrolling.css.

**The tests** are next to what they test. They write rules as "Ar>Bb", which rules/notation.tests explains. Page tests play with the helpers in playing.tests, and check what's in view with those in looking.tests, mostly in in_view.tests and fitting.tests. The spec functions, the tests' models and the brute-force search look like the code that they check, but have to stay independent of it.

A case is generated from its number, and saved work refers to it by that number. So a change to the setter, the deductions or the grades changes the cases under people's work. The fingerprints in setter.tests fail if any case changes.

The page uses Stet's look, icons, data table, dialogs, tabs, toasts, tooltips, shortcuts and undo. It leaves five parts that might have fit:

- The warnings about saved work aren't toasts or Stet's own notice, which float over the page and can always be dismissed.
- The data table's `grid` edits typed values in place, while a rule here is chosen from buttons, and can be opened from a slip or the map. So only its `cells` is used, for the arrow keys.
- The shortcuts' `Sheet` lists every command, which would be thirteen lines for "A to I" and "1 to 4", so the help uses `KeyCaps`.
- The combobox's `MultiSelect` picks by typing, while a shortlist has at most nine choices, which are best all in view and laid out like the map.
- A floating panel beside a stop would cover the slips that the player is reasoning from, so an open stop takes the open rule's place.
