import json { Json }
import ./book { Book }
import ./entries { Entry, fill_in }
import ./note { Jotting, lay_out }
import ./puzzle { Puzzle }

// The player's work on one case. A case stays closed once it has been solved, even if its book is
// changed afterward.
pub data CaseFile {
  entries: List<Entry> = [],
  hints_taken: Size = 0,
  is_closed: Bool = false,
  // The entries as they were at the last counted hint. Older files don't say.
  hinted_at: List<Entry>? = none,
  notes: List<Jotting> = [],
}

pub CaseFile is Json

pub fn CaseFile.count_hint(edit self, printed: Book) {
  spec is_repeat = old @hinted_at is some(before) and are_same_rules(before, old @entries, printed)
  claim if old @is_closed or is_repeat {
    self == old self
  } else {
    self == CaseFile { ..old self, hints_taken: old @hints_taken + 1, hinted_at: old @entries }
  }

  // However often a hint is asked for, it costs no more until the rules change.
  claim @is_closed or @was_hinted_at(@entries, printed)

  if @is_closed or @was_hinted_at(@entries, printed) { return }
  @hints_taken += 1
  @hinted_at = copy @entries
}

// No later hint counts, so the second copy of the entries can go.
pub fn CaseFile.close(edit self) {
  @is_closed = true
  @hinted_at = none
}

// This file grew from `base` and couldn't be saved, and now another tab has saved `theirs`. Keeps
// the work of both, except that their rules win if they've changed them, and so do their notes.
pub fn CaseFile.merge(edit self, base: CaseFile, theirs: CaseFile, puzzle: Puzzle) {
  claim @entries
    == if are_same_rules(theirs.entries, base.entries, puzzle.printed) {
      old @entries
    } else {
      theirs.entries
    }

  claim @notes
    == if are_same_notes(theirs.notes, base.notes, puzzle) { old @notes } else { theirs.notes }

  claim @is_closed == (old @is_closed or theirs.is_closed)

  // A closed case's count stands. If both tabs closed it, that's the one that was saved.
  claim if theirs.is_closed {
    @hints_taken == theirs.hints_taken
  } else if old @is_closed {
    @hints_taken == old @hints_taken
  }

  // Otherwise neither tab's count goes down, and no hint is made up.
  claim if not @is_closed and base.hints_taken <= min(old @hints_taken, theirs.hints_taken) {
    max(old @hints_taken, theirs.hints_taken) <= @hints_taken
      and @hints_taken <= old @hints_taken + theirs.hints_taken - base.hints_taken
  }

  if not are_same_rules(theirs.entries, base.entries, puzzle.printed) { @entries = theirs.entries }
  if not are_same_notes(theirs.notes, base.notes, puzzle) { @notes = theirs.notes }
  if theirs.is_closed {
    @hints_taken = theirs.hints_taken
    @close()
  } else if not @is_closed {
    @merge_hints(base, theirs, puzzle.printed)
  }
}

fn CaseFile.merge_hints(edit self, base: CaseFile, theirs: CaseFile, printed: Book) {
  if theirs.hints_taken == base.hints_taken { return }
  own = @hints_taken - base.hints_taken
  is_repeat = own > 0 and theirs.hinted_at is some(entries) and @was_hinted_at(entries, printed)
  @hints_taken = theirs.hints_taken + if is_repeat { own - 1 } else { own }

  // Theirs is the later hint, but it's the one about the rules as they stand that can be repeated.
  if own == 0 or not @was_hinted_at(@entries, printed) { @hinted_at = copy theirs.hinted_at }
}

fn CaseFile.was_hinted_at(self, entries: [Entry], printed: Book) -> Bool {
  @hinted_at is some(before) and are_same_rules(before, entries, printed)
}

// The order of the entries doesn't matter, and nor do any that the book leaves out.
fn are_same_rules(first: [Entry], second: [Entry], printed: Book) -> Bool {
  fill_in(printed, first) == fill_in(printed, second)
}

// Nor does the order of the notes, or any that aren't allowed.
fn are_same_notes(first: [Jotting], second: [Jotting], puzzle: Puzzle) -> Bool {
  lay_out(puzzle, first) == lay_out(puzzle, second)
}
