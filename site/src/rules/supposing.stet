// Works the player's notes into a slip, after the record and the pencil.
import ./book { Book }
import ./journey { send }
import ./mark { Mark }
import ./hint { next_hint }
import ./note { Jotting, Note, Place, is_wrong, lay_out }
import ./pencil { clash_at, work_through }
import ./puzzle { Puzzle }
import ./slip { Slip, allows_all }
import ./town { Stop }

// `marks` has what's on the slip, what's in pencil and what's supposed. `misfit` is the position of
// the first stop where the notes don't fit.
pub data Supposition { marks: List<Mark>, misfit: Size? }

pub fn suppose(slip: Slip, book: Book, notes: [Note]) -> Supposition {
  require notes.size == slip.marks.size

  // The record and the pencil come first, and then the shortlists of one.
  spec penciled = work_through(slip, book)
  claim result.marks.size == slip.marks.size and every position in 0..slip.marks.size {
    result.marks[position].extends(
      penciled.marks[position].filled_from(notes[position].sole_choices())
    )
  }

  // Only a slip with no stamp has a misfit, and the one that's named is the lowest.
  claim match result.misfit {
    some(misfit) => penciled.verdict is :open
      and misfit < slip.marks.size
      and is_misfit(misfit, result.marks, notes, slip, book)
      and every lower in 0..misfit { not is_misfit(lower, result.marks, notes, slip, book) }
    none => penciled.verdict is not :open or every position in 0..slip.marks.size {
      not is_misfit(position, result.marks, notes, slip, book)
    }
  }

  // Nobody is led astray. If the book can still be filled in to explain the slip, by a journey that
  // no note leaves out, then all that's supposed is true of that journey, and the notes fit.
  claim every filled: Book {
    if filled.extends(book)
        and slip.is_explained_by(filled)
        and leave_in(notes, send(filled, slip.letter).stops) {
      allows_all(result.marks, send(filled, slip.letter).stops) and result.misfit is none
    }
  }

  workings = work_through(slip, book)
  assumed = List.filled_by(
    notes.size,
    position => workings.marks[position].filled_from(notes[position].sole_choices()),
  )

  marks = work_through(Slip { ..slip, marks: assumed }, book).marks
  if workings.verdict is not :open { return Supposition { marks, misfit: none } }
  Supposition { marks, misfit: find_misfit(marks, notes, slip, book) }
}

// The last stop's rule can fail to fit the start of a loop, so the first clash may not be the
// lowest.
fn find_misfit(marks: [Mark], notes: [Note], slip: Slip, book: Book) -> Size? {
  proved require marks.size == slip.marks.size and notes.size == marks.size
  claim if result is some(misfit) {
    misfit < marks.size and is_misfit(misfit, marks, notes, slip, book)
  }

  claim every lower in 0..(result else marks.size) {
    not is_misfit(lower, marks, notes, slip, book)
  }

  clashes = List.filled_by(marks.size, origin => clash_at(origin, marks, slip, book)?.position())
  for position, mark in marks {
    if not notes[position].fits(mark) or clashes.has(position) { return position }
  }

  none
}

spec fn is_misfit(position: Size, marks: [Mark], notes: [Note], slip: Slip, book: Book) -> Bool {
  not notes[position].fits(marks[position]) or any origin in 0..marks.size {
    clash_at(origin, marks, slip, book) is some(clash) and clash.position() == position
  }
}

// No note leaves out its stop.
spec fn leave_in(notes: [Note], stops: [Stop]) -> Bool {
  notes.size == stops.size and every i in 0..notes.size { notes[i].fits(Mark.of(stops[i])) }
}

// If the rules are right and no note is wrong, then all that's supposed really happened, no slip
// says that its notes don't fit, and no hint says that they're wrong.
pub proof fn right_notes_never_mislead(
  puzzle: Puzzle,
  book: Book,
  jottings: [Jotting],
  index: Size,
) {
  require puzzle.solution.extends(book) and index < puzzle.slips.size
  require every place: Place { not is_wrong(puzzle, jottings, place) }

  spec slip = puzzle.slips[index]
  spec notes = lay_out(puzzle, jottings)[index]
  spec stops = send(puzzle.solution, slip.letter).stops
  spec supposition = suppose(slip, book, notes)
  claim allows_all(supposition.marks, stops) and supposition.misfit is none
  claim next_hint(puzzle, book, jottings) is not some(:wrong_note(_))

  prove every position in 0..stops.size {
    not is_wrong(puzzle, jottings, Place { slip: index, position })
      and notes[position].fits(Mark.of(stops[position]))
  }
}
