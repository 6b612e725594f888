# Through Nine Ministries

A deduction puzzle about a bureaucracy that has lost its rule book. Each of nine ministries reads a letter's wax seal, replaces it, and sends the letter to a neighbor. From a few smudged tracking slips, and complaints about letters that circled forever, you work out every rule.

It's a page of HTML and SVG, written in Stet. Stet's pages are experimental, and this one has only been tried in Chromium.

    stet run --watch    # serves it at http://127.0.0.1:8080
    stet release        # writes the site to site/dist

## How to play

Pick a blank in the rule book, or a whole stop on a slip, and choose the next ministry and the new seal. Half a rule will do until you know more. Your rules appear as arrows on the map and in pencil on the slips, and a slip is stamped Explained or Disputed. **Test** sends a letter through the rules so far, and **Hint** says where to look before it gives anything away. The case is closed when every slip is explained.

With a rule open, A to I choose the ministry, 1 to 4 choose the seal, and the arrows move through the book.

There are 250 cases in each of four grades, with two to four seals. The address names the case, as in `?case=registrar-12`, so it can be shared. Your work is kept in the browser, and shared between tabs. Undo takes back half a rule at a time, as far as when the case was opened, or another tab last changed its rules or notes.

A screen reader tells evidence from guesses. A stop on a slip says which of its known halves are in pencil and which are supposed, and a printed rule says that it's printed.

A closed case says how many hints it took. A hint isn't counted if the case's rules are exactly what they were at its last counted hint, even after a reload or in another tab. For a hint about notes, the notes have to be what they were too. Once a case has been closed, its count never changes. An uncounted hint is still given in full.

## What stays in view

On a phone 360 by 640, in a window 1,280 by 551, and on anything larger, what you've just opened or asked for is in view and uncovered.

- **A rule or a stop** opens with all of its choices in view, along with the cell, stop or ministry that you chose, or that an arrow reached. A rule that a hint opens is in view with its memo. Passing messages go at the top of the screen, clear of the choices.
- **Either Test button** brings the report into view, with as much of the map as fits above it. Room is kept for the whole journey, so the report stays put as the letter travels, and the page doesn't scroll again.
- **A closed case** shows its certificate, and the page keeps the screen's width.

## A hint about one slip

Each slip that has no stamp has a hint button beside Test. It points to the step that Hint would rank easiest among that slip's steps, in the usual memo. There's one memo at a time, so it replaces any other, but if its slip already has a memo about a step, it does what Tell me does. It changes no rule and no note.

- **If the slip has no step to offer,** its memo says so, and goes when a memo about a step would. Look elsewhere, Hint or Hint's key replaces it with Hint's own memo.
- **It's counted** as a hint about a step is, even if it finds nothing. So asking about another slip before the rules change is free.
- **A wrong rule still comes first, and then a wrong note,** wherever they are. The button then gives the memo that Hint would, at the same cost.

## Notes

Open a stop, and give each half that the Post Office didn't record a shortlist of ministries or seals. Choosing one adds it, or takes it off again. A click on a whole stop opens its rule, which then has a button for that stop's notes. A stop or a rule is open, never both. Each change is one step of Undo, and Start over clears notes as well as rules. A case that has only notes counts as begun.

Tab reaches one stop on each slip, and the arrows go on from there: left and right along a slip, and up and down between slips. They open each stop that they reach, whole or not. With a stop open, A to I and 1 to 4 choose, Backspace clears, and Escape closes.

- **Supposing.** The record comes first, and then the pencil. A half that's still unknown and has a shortlist of one is supposed, and is drawn in a dashed box. The book's rules carry on from there as the pencil does, and what they fill is supposed too. A longer shortlist shows small while its half is unknown, as a count if it has over four ministries. The stop's label lists every choice, with "or" between each two.
- **Misfits.** A slip with no stamp says where its notes don't fit. That's at a penciled or supposed half that its shortlist leaves out, or wherever the slip would be disputed if its supposed halves had been recorded. It names the lowest such stop, even if that's the start of a loop, which a dispute would come to last. A stop that repeats, or is delivered too early, is named itself, whatever its rule would do next.
- **An Explained slip** shows no notes and takes none. They come back if it loses that stamp.
- **Hints.** A note is wrong if it leaves out what really happened. After any wrong rule, Hint points out the first wrong note on a slip that isn't Explained, and opens its stop. That memo goes when the note is no longer wrong, or the rules change. Notes don't affect other hints, or dismiss them.

Notes never change a rule, a pencil mark, a stamp, a test letter, or whether the case closes.

## Saved work

If a move can't be saved, the tab keeps it, and a bar across the top of the screen says "Your changes couldn't be saved on this device." The bar can't be dismissed. It stays through scrolling, dialogs and other cases, and goes when the tab has nothing left to save. A screen reader is told when it appears. The page moves down for it, so it covers nothing.

Once there's room in storage, that tab's next move saves all of its work, and keeps what other tabs saved meanwhile. If another tab has saved different rules for the same case, those replace the unsaved ones. The same goes for notes, which are judged apart from the rules. A closed stamp from either tab is kept, with the count that it was given for. Otherwise the two tabs' hints add up, and one that both have just asked for counts once.

A case whose saved record can't be read opens as new, and the others are untouched. They all open as new only if the saved text can't be read as a whole. A tab that's already open shows the same, apart from any case that it has unsaved work on. Either way another such bar says "Some saved work couldn't be read.", until that's dismissed. The damaged text is set aside before a save replaces it, under `nine-ministries.files.unread`, or `.unread.2` and so on if that's taken. If there's no room for that, the save fails. An entry that can be read but breaks the rules is left out quietly. So is all of a stop's note, if there's no such stop, or it lists a recorded half or a seal that isn't in use.

## Limits

- A browser that's killed may lose its last minute of work.
- Two tabs that save within a few milliseconds can lose one of those saves, since browsers have no lock for that.
- In a short, narrow window, passing messages can cover the open rule's cell while they last.
- If the bar about unreadable work appears while a rule is open, it can push that rule's cell under its choices.

## The rules

The brief left these open, and they were decided here:

- The ministries stand three by three. Neighbors are side by side or one above the other.
- A letter has an address, and stops when it first gets there. Without that, every letter would circle.
- A slip always shows where its letter was posted, under which seal, and how many stops it made. A delivery shows its final seal, and a complaint shows the stop that the letter came back to.
- A test letter is held at a rule that isn't finished, and carries on when it is.

### Proved

- **The same office and seal always give the same result.** A letter's journey follows the book's one rule for each pair. A rule can name any neighboring office and any seal that's in use, and nothing else.
- **A letter circles forever exactly when it repeats an office with the same seal.** Any other letter is delivered, or held at an unfinished rule. Working out a journey always ends.
- **A case that passes the setter's check has exactly one solution, and its slips exercise every blank rule.** Each slip shows where its letter was posted. A delivery's last stop is whole, and so is every printed rule.
- **What's written reaches the book.** Writing an allowed rule in a blank, or erasing it, changes that rule and no other. Nothing that's written or loaded can change a printed rule.
- **Every case can be closed,** by writing its solution. No other way of filling the blanks explains all of its slips.
- **Stamps don't mislead.** A slip is Explained exactly when the book sends its letter as the slip says. It's never Disputed while the book could still be finished so as to explain it. A full book leaves every slip with one stamp or the other.
- **If your rules are right, the pencil marks are true.** Each one comes from the rule for a stop that leads there. So a wrong rule can leave false marks, even on an Explained slip.
- **A dispute's reason is true.** It can be seen on the slip, at the stops that it names. A test letter does just what the dispute says, unless an unfinished rule holds it up first. Filling in the book's gaps can't make the reason untrue of a letter that keeps to the slip that far. The exception is "Your book sends it round again", which blames the rule that closes a complaint's loop. That the dispute depends on that rule is only tested.
- **Hints don't lie.** A rule that's called wrong is wrong, and a wrong rule is pointed out before any other hint. A suggested rule is right, isn't in the book yet, and is forced by the book and the slip that's named. That slip's letter really takes the step that's named. No hint is about a printed rule.
- **A slip's hint is about that slip,** unless there's a wrong rule or note for Hint to point out first. Its step is as true as Hint's, and notes don't change which step it is. It's the first in rank of the steps found on that slip. Finding and ranking the steps are only tested, and "can't find anything new" doesn't mean that there's nothing to find.
- **Asking about a slip only counts a hint,** and counting changes no rule and no note. The code that fetches the case's work to be counted, and saves it again, is only tested.
- **Right notes never mislead.** If the rules are right and no note is wrong, then all that's supposed really happened, no slip has a misfit, and no hint is about notes.
- **Supposing keeps the record and the pencil,** and fills any other half that has a shortlist of one. How far the rules carry on from there is only tested.
- **A misfit names the lowest stop that doesn't fit.** A slip has one exactly when it has no stamp, and either a shortlist leaves out a penciled or supposed half, or the book clashes with the supposed stops. That such a clash would be a dispute, had those halves been recorded, is only tested.
- **A hint about notes names the first wrong one** on a slip that isn't Explained. It comes after any wrong rule and before any other hint. Those other hints are the same as they'd be with no notes.
- **What's noted reaches its stop,** and changes no other note. Nothing that's loaded puts a shortlist on a recorded half, or lists a seal that isn't in use.
- **A new hint adds one to the count, unless it's a repeat or the case has been closed.** It's a repeat if the rules are the same as at the last counted hint. For a hint about notes, the notes have to be the same too. Which presses ask for a new hint is only tested.
- **When unsaved work meets another tab's save of the same case,** the unsaved rules are kept, unless that tab changed the rules. Then its rules replace them all. Notes are judged separately, in the same way. A closed stamp from either tab is kept with its count, or with the saved count if both closed the case. When this happens, and the exact total of the two tabs' hints, are only tested.
- **No two cases share a code,** such as `junior-1`, which names a case in links and in saved work.
- **Start over only runs after a yes** to a question.

### Where the proofs stop

The proofs about Start over, and about what asking about a slip may change, rely on Stet's experimental model of a page. The rest are about the game's rules, in site/src/rules. These parts are only tested:

- **Taking input.** That's passing a click or a key to the rules.
- **Drawing.** That's turning a slip, a dispute, a note or a hint into words and pictures. So "one solution" holds for the player only if the page draws the slips and the printed rules as they are.
- **Saving and loading.** No proof says that work is kept, or that a failed save is reported.
- **Telling whether rules or notes have changed.** Counting hints and merging two tabs' work both depend on this, and their proofs take it on trust.

The setter isn't proved. Its work is checked each time that a case is opened, and it tries again until a case passes.

### Only tested

- That the setter finds a case at all. The tests set all 1,000, and check them against their grades. For fifteen, a separate brute-force search confirms that there's one solution.
- That cases stay as they were published. All 1,000 are pinned, by a fingerprint for each grade, in native code and in the page's JavaScript.
- That an unfinished book with no mistakes always gets a hint. Hints alone finish all 1,000 cases, one slip at a time and with no guessing, and a sample of them from part way through.
- That asking each slip in turn finishes a case, and that a slip gives Hint's own step if it has that one. Both are tried on a sample of cases.
- Which slips have a hint button, which memo each press leaves, and that a slip's hint is counted as Hint's is.
- That the page shows the certified case, that writing its rules closes it, and that every memo on the way through is true. Each is tried on one case of each grade.
- That rules, notes, Undo, Redo, Start over and reloading agree with a plain model, over 560 random steps.
- That notes never change a rule, a pencil mark, a stamp, a test letter, or whether the case closes. The functions that work those out aren't given the notes, and the page is tried with right notes and wrong ones.
- That a memo outlasts taking notes for as long as it's true, and that an Explained slip shows no notes.
- That each move builds on the newest saved work, even if this tab was asleep when another saved it.
- That work which couldn't be saved is saved by the next move, along with what other tabs saved. Two tabs agree with a plain model of their rules, notes and hints over 520 random steps, as storage fills up and empties, and each warns whenever it has unsaved work.
- That a damaged record costs no other case its work, and is reported and set aside. Nineteen kinds of damage are tried, and five ways for a tab to come upon it.
- That a repeated hint is still free after a reload or in another tab, and that Undo and Start over leave a closed case's count alone.
- That what a screen reader calls pencil is what's drawn in pencil, for a random book in one case of each grade.
- That a warning, an open rule or stop, a memo, a report and the certificate are in view and uncovered. Each is tried in Chromium, on the smallest screen of each layout and some others. A script, test/phone.mjs, emulates a phone to check that no animation widens the page, and that one tap goes on to the next case. No real phone or screen reader has been tried.
- All else that the page draws and does: its other words, the map, the test letter's travels, the keys, saving, two tabs at once, and fitting a phone.

To check it all, run `stet prove --thorough` and `stet test --thorough --scripts`.

## The code

- site/src/rules has the game, with no state or views. Read town, mark, book, journey and slip first. Then deduction reasons about slips, puzzle certifies a case, and setter invents one. Notes are in note, and what follows from them is in supposing. The player's work on a case, and how its hints are counted, is in case_file.
- site/src/state has the open case, the saved work, the test letter, hints, keys and the slips' measured height.
- site/src/views has what's drawn, each with its styles and its page tests.

A case is generated from its number, and saved work refers to it by that number. So a change to the setter, the deductions or the grades changes the cases under people's work. The fingerprints in setter.tests fail if any case changes.

The page uses Stet's look, icons, data table, dialogs, tabs, toasts, tooltips, shortcuts and undo. It leaves five parts that might have fit. The warnings about saved work aren't toasts or Stet's own notice, which float over the page and can always be dismissed. The data table's `grid` edits typed values in place, while a rule here is chosen from buttons and can be opened from a slip or the map, so only its `cells` is used, for the arrow keys. The shortcuts' `Sheet` lists every command, which would be thirteen lines for "A to I" and "1 to 4", so the help uses `KeyCaps`. The combobox's `MultiSelect` picks by typing, while a shortlist has at most nine choices, which are best all in view and laid out like the map. A floating panel beside a stop would cover the slips that the player is reasoning from, so an open stop takes the open rule's place.
