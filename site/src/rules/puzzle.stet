import ./book { Book }
import ./deduction { deduce, explains_all }
import ./entries { Entry, fill_in }
import ./journey { send }
import ./slip { Slip, explanations_last }
import ./town { Stop }

// `printed` has the few entries that the player is given.
pub type Puzzle {
  pub readonly printed: Book,
  pub readonly slips: List<Slip>,
  pub readonly solution: Book,
}
  // The player sees a slip's marks and not its letter's `start`, so the first mark has to give
  // that. A delivery also shows its final seal.
  claim every slip in @slips {
    slip.marks[0].stop() == slip.letter.start
      and if slip.fate is :delivered { slip.marks[slip.marks.size - 1].stop() is not none }
  }
  // A printed rule can't be written in, so half of one could never be finished.
  claim every stop: Stop {
    @printed.rule(stop).is_blank() or @printed.next(stop) is not none
  }
  // The solution has a whole rule for every office and seal, and explains every slip.
  claim every stop: Stop {
    if Int(stop.seal) < @solution.seal_count { @solution.next(stop) is not none }
  }
  claim @solution.extends(@printed) and explains_all(@solution, @slips)
  // There's no other way to fill in the blanks that explains them.
  claim every filled: Book {
    if filled.extends(@printed) and explains_all(filled, @slips) {
      every stop: Stop { filled.rule(stop) == @solution.rule(stop) }
    }
  }
  // Every blank rule was used on the way by one of the letters.
  claim every stop: Stop {
    if Int(stop.seal) < @solution.seal_count and @printed.next(stop) is none {
      any slip in @slips { exercises(slip, stop, @solution) }
    }
  }

// Whether the slip's letter is passed on by this stop's rule.
pub fn exercises(slip: Slip, stop: Stop, book: Book) -> Bool {
  claim if slip.is_explained_by(book) {
    result == any position in 0..slip.marks.size {
      slip.leaves(position) and send(book, slip.letter).stops[position] == stop
    }
  }

  stop.office != slip.letter.to and send(book, slip.letter).stops.has(stop)
}

// This is the only way to make a Puzzle. It's none unless the slips settle every blank, and the
// player can see all that this relies on.
pub fn certify(printed: Book, slips: [Slip]) -> Puzzle? {
  claim if result is some(puzzle) { puzzle.printed == printed and puzzle.slips == slips }

  if not slips.all(shows_its_ends) { return none }
  if not printed.unfinished().all(stop => printed.rule(stop).is_blank()) { return none }

  solution = deduce(printed, slips)
  if not solution.unfinished().is_empty() { return none }
  if not slips.all(slip => slip.is_explained_by(solution)) { return none }
  if not printed.unfinished().all(stop => slips.any(slip => exercises(slip, stop, solution))) {
    return none
  }

  Puzzle { printed, slips, solution }
}

fn shows_its_ends(slip: Slip) -> Bool {
  if slip.marks[0].stop() != slip.letter.start { return false }
  slip.fate is not :delivered or slip.marks[slip.marks.size - 1].stop() is not none
}

// The player wins by explaining every slip, and that's the same as finding the solution.
pub fn Puzzle.is_solved_by(self, book: Book) -> Bool {
  claim if book.extends(@printed) {
    result == every stop: Stop { book.rule(stop) == @solution.rule(stop) }
  }

  prove every slip in @slips {
    if book.extends(@solution) { slip.is_explained_by(book) }
  } by {
    explanations_last(slip, @solution, book)
  }

  @slips.all(slip => slip.is_explained_by(book))
}

// No case is a dead end. Entering the solution's rule in each blank closes it.
pub proof fn can_be_closed(puzzle: Puzzle, entries: [Entry]) {
  require every entry in entries { entry.rule == puzzle.solution.rule(entry.stop) }
  require every stop in puzzle.printed.unfinished() {
    any entry in entries { entry.stop == stop }
  }

  claim puzzle.is_solved_by(fill_in(puzzle.printed, entries))
}
