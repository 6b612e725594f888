import json { Json }
import ./book { Book }
import ./entries { Entry, fill_in }
import ./hint { next_hint }
import ./note { Jotting, lay_out }
import ./puzzle { Puzzle }

// The player's work on one case. A case stays closed once it has been solved, even if its book is
// changed afterward.
pub data CaseFile {
  entries: List<Entry> = [],
  hints_taken: Size = 0,
  is_closed: Bool = false,
  // The entries as they were at the last counted hint. Older files don't say.
  hinted_at: List<Entry>? = none,
  jottings: List<Jotting> = [],
  // The notes as they were at the last counted hint.
  hinted_jottings: List<Jotting> = [],
}

// The saved text has its own names for the jottings.
pub CaseFile is Json {
  jottings as "notes"
  hinted_jottings as "hinted_notes"
}

// Counts the hint that's due for the rules and the notes as they stand.
pub fn CaseFile.count_hint(edit self, puzzle: Puzzle) {
  spec hint = next_hint(puzzle, fill_in(puzzle.printed, old @entries), old @jottings)
  spec is_repeat = old @hinted_at is some(before)
    and are_same_rules(before, old @entries, puzzle.printed)
    and if hint is some(:wrong_note(_)) {
      are_same_notes(old @hinted_jottings, old @jottings, puzzle)
    }

  claim if old @is_closed or is_repeat {
    self == old self
  } else {
    self == CaseFile {
      ..old self,
      hints_taken: old @hints_taken + 1,
      hinted_at: old @entries,
      hinted_jottings: old @jottings,
    }
  }

  // However often a hint is asked for, it costs no more until the rules or the notes change.
  claim @is_closed or @is_hint_free(@entries, @jottings, puzzle)

  if @is_closed or @is_hint_free(@entries, @jottings, puzzle) { return }
  @hints_taken += 1
  @hinted_at = copy @entries
  @hinted_jottings = copy @jottings
}

// No later hint counts, so the second copy of the entries and the notes can go.
pub fn CaseFile.stamp_closed(edit self) {
  @is_closed = true
  @hinted_at = none
  @hinted_jottings = []
}

// This file grew from `base` and couldn't be saved, and now another tab has saved `theirs`. Keeps
// the work of both, except that their rules win if they've changed them, and so do their notes.
pub fn CaseFile.merge(edit self, base: CaseFile, theirs: CaseFile, puzzle: Puzzle) {
  claim @entries
    == if are_same_rules(theirs.entries, base.entries, puzzle.printed) {
      old @entries
    } else {
      theirs.entries
    }

  claim @jottings
    == if are_same_notes(theirs.jottings, base.jottings, puzzle) {
      old @jottings
    } else {
      theirs.jottings
    }

  claim @is_closed == (old @is_closed or theirs.is_closed)

  // A closed case's count stands. If both tabs closed it, that's the one that was saved.
  claim if theirs.is_closed {
    @hints_taken == theirs.hints_taken
  } else if old @is_closed {
    @hints_taken == old @hints_taken
  }

  // Otherwise neither tab's count goes down, and no hint is made up.
  claim if not @is_closed and base.hints_taken <= min(old @hints_taken, theirs.hints_taken) {
    max(old @hints_taken, theirs.hints_taken) <= @hints_taken
      and @hints_taken <= old @hints_taken + theirs.hints_taken - base.hints_taken
  }

  if not are_same_rules(theirs.entries, base.entries, puzzle.printed) { @entries = theirs.entries }
  if not are_same_notes(theirs.jottings, base.jottings, puzzle) { @jottings = theirs.jottings }
  if theirs.is_closed {
    @hints_taken = theirs.hints_taken
    @stamp_closed()
  } else if not @is_closed {
    @merge_hints(base, theirs, puzzle)
  }
}

// Adds this tab's unsaved hints to the other tab's count.
fn CaseFile.merge_hints(edit self, base: CaseFile, theirs: CaseFile, puzzle: Puzzle) {
  if theirs.hints_taken == base.hints_taken { return }
  unsaved = @hints_taken - base.hints_taken
  is_repeat = unsaved > 0 and have_same_last_hint(self, theirs, puzzle)
  @hints_taken = theirs.hints_taken + if is_repeat { unsaved - 1 } else { unsaved }

  if unsaved != 0 and @keeps_own_last_hint(theirs, puzzle) { return }
  @hinted_at = copy theirs.hinted_at
  @hinted_jottings = copy theirs.hinted_jottings
}

// A file remembers one last hint, which is free to ask for again, so it should be one about the
// merged work. Theirs is the later, so this file keeps its own only if that was about the merged
// rules, and theirs wasn't about both the merged rules and the merged notes.
fn CaseFile.keeps_own_last_hint(self, theirs: CaseFile, puzzle: Puzzle) -> Bool {
  if not @last_hint_had_rules(@entries, puzzle.printed) { return false }
  is_theirs_up_to_date = theirs.last_hint_had_rules(@entries, puzzle.printed)
    and are_same_notes(theirs.hinted_jottings, @jottings, puzzle)
  not is_theirs_up_to_date
}

// Two files' last hints are the same if each would be free in the other file.
fn have_same_last_hint(first: CaseFile, second: CaseFile, puzzle: Puzzle) -> Bool {
  (some(first_entries), some(second_entries)) =
    (first.hinted_at, second.hinted_at) else return false
  first.is_hint_free(second_entries, second.hinted_jottings, puzzle)
    and second.is_hint_free(first_entries, first.hinted_jottings, puzzle)
}

// Whether the hint for these rules and notes would repeat the last counted one. The rules have to
// be the same, and so do the notes if the hint would be about them.
fn CaseFile.is_hint_free(self, entries: [Entry], jottings: [Jotting], puzzle: Puzzle) -> Bool {
  if not @last_hint_had_rules(entries, puzzle.printed) { return false }
  are_same_notes(@hinted_jottings, jottings, puzzle)
    or next_hint(puzzle, fill_in(puzzle.printed, entries), jottings) is not some(:wrong_note(_))
}

// Whether these were the rules at the last counted hint, whatever the notes were.
fn CaseFile.last_hint_had_rules(self, entries: [Entry], printed: Book) -> Bool {
  @hinted_at is some(before) and are_same_rules(before, entries, printed)
}

// The order of the entries doesn't matter, and nor do any that the book leaves out.
fn are_same_rules(first: [Entry], second: [Entry], printed: Book) -> Bool {
  fill_in(printed, first) == fill_in(printed, second)
}

// Nor does the order of the notes, or any that aren't allowed.
fn are_same_notes(first: [Jotting], second: [Jotting], puzzle: Puzzle) -> Bool {
  lay_out(puzzle, first) == lay_out(puzzle, second)
}
