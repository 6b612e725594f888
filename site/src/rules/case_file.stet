import json { Json }
import ./book { Book }
import ./entries { Entry, fill_in }

// The player's work on one case. A case stays closed once it has been solved, even if its book is
// changed afterward.
pub data CaseFile { entries: List<Entry> = [], hints_taken: Size = 0, is_closed: Bool = false }
pub CaseFile is Json

// This file grew from `base` and couldn't be saved, and now another tab has saved `theirs`. Keeps
// the work of both, except that their rules win if they've changed them.
pub fn CaseFile.merge(edit self, base: CaseFile, theirs: CaseFile, printed: Book) {
  claim @entries
    == if fill_in(printed, theirs.entries) == fill_in(printed, base.entries) {
      old @entries
    } else {
      theirs.entries
    }
  claim @is_closed == (old @is_closed or theirs.is_closed)

  if fill_in(printed, theirs.entries) != fill_in(printed, base.entries) {
    @entries = theirs.entries
  }

  @hints_taken += theirs.hints_taken - base.hints_taken
  if theirs.is_closed { @is_closed = true }
}
