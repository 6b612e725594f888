import ./book { Book }
import ./deduction { deduce, explains_all }
import ./journey { send }
import ./slip { Slip, explanations_last }
import ./town { Stop }

// `printed` has the few entries that the player is given.
pub type Puzzle {
  pub readonly printed: Book,
  pub readonly slips: List<Slip>,
  pub readonly solution: Book,
}
  // The solution has a whole rule for every office and seal, and explains every slip.
  claim every stop: Stop {
    if Int(stop.seal) < @solution.seal_count { @solution.next(stop) is not none }
  }
  claim @solution.extends(@printed) and explains_all(@solution, @slips)
  // There's no other way to fill in the blanks that explains them.
  claim every filled: Book {
    if filled.extends(@printed) and explains_all(filled, @slips) {
      every stop: Stop { filled.rule(stop) == @solution.rule(stop) }
    }
  }
  // Every blank rule was used on the way by one of the letters.
  claim every stop: Stop {
    if Int(stop.seal) < @solution.seal_count and @printed.next(stop) is none {
      any slip in @slips { exercises(slip, stop, @solution) }
    }
  }

// Whether the slip's letter is passed on by this stop's rule.
pub fn exercises(slip: Slip, stop: Stop, book: Book) -> Bool {
  stop.office != slip.letter.to and send(book, slip.letter).stops.has(stop)
}

// This is the only way to make a Puzzle. It's none unless the slips settle every blank.
pub fn certify(printed: Book, slips: [Slip]) -> Puzzle? {
  claim if result is some(puzzle) { puzzle.printed == printed and puzzle.slips == slips }

  solution = deduce(printed, slips)
  if not solution.unfinished().is_empty() { return none }
  if not slips.all(slip => slip.is_explained_by(solution)) { return none }
  if not printed.unfinished().all(stop => slips.any(slip => exercises(slip, stop, solution))) {
    return none
  }

  Puzzle { printed, slips, solution }
}

// The player wins by explaining every slip, and that's the same as finding the solution.
pub fn Puzzle.is_solved_by(self, book: Book) -> Bool {
  claim if book.extends(@printed) {
    result == every stop: Stop { book.rule(stop) == @solution.rule(stop) }
  }

  prove every slip in @slips {
    if book.extends(@solution) { slip.is_explained_by(book) }
  } by {
    explanations_last(slip, @solution, book)
  }

  @slips.all(slip => slip.is_explained_by(book))
}
