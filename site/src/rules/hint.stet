import ./book { Book }
import ./deduction { Finding, findings, is_forced }
import ./mark { Mark }
import ./note { Jotting, Place, is_wrong }
import ./pencil { work_through }
import ./puzzle { Puzzle }
import ./slip { Slip }
import ./town { Stop }

// A lead is plain if it can be read straight off the slip, pencil marks and all.
pub data Lead { slip: Size, finding: Finding, is_plain: Bool }

// Only a hint that's asked of one slip can be `no_lead`.
pub type Hint = mistake(Stop) | wrong_note(Place) | lead(Lead) | no_lead(slip: Size)

// Points out a wrong rule if there is one, since nothing sound can be built on it, and then a wrong
// note. Otherwise it gives the easiest next deduction.
pub fn next_hint(puzzle: Puzzle, book: Book, notes: [Jotting]) -> Hint? {
  claim if result is some(:mistake(stop)) {
    not puzzle.solution.rule(stop).extends(book.rule(stop))
  }

  claim if result is some(:lead(lead)) and book.seal_count == puzzle.solution.seal_count {
    puzzle.solution.extends(book) and is_true(lead, puzzle, book)
  }

  // No wrong rule goes unmentioned, and no hint is about a rule that the player can't change.
  claim if book.extends(puzzle.printed) {
    match result {
      some(:mistake(stop)) => puzzle.printed.rule(stop).is_blank()
      some(:lead(lead)) => puzzle.printed.rule(lead.finding.stop).is_blank()
      some(:wrong_note(_)) | none => puzzle.solution.extends(book)
      some(:no_lead(_)) => false
    }
  }

  // The note that's named is the first that's wrong, and none is passed over for a lead.
  claim match result {
    some(:mistake(_)) => true
    some(:wrong_note(named)) => is_astray(named, puzzle, book, notes) and every place: Place {
      if comes_before(place, named) { not is_astray(place, puzzle, book, notes) }
    }
    else => every place: Place { not is_astray(place, puzzle, book, notes) }
  }

  if correction(puzzle, book, notes) is some(hint) { return hint }
  :lead(try easiest(leads(puzzle, book), puzzle, book))
}

// Gives the easiest next deduction on one slip. A wrong rule or note still comes first.
pub fn hint_for_slip(puzzle: Puzzle, book: Book, notes: [Jotting], slip: Size) -> Hint {
  if correction(puzzle, book, notes) is some(hint) { return hint }
  on_slip = leads(puzzle, book).filter(lead => lead.slip == slip)
  :lead(easiest(on_slip, puzzle, book) else return :no_lead(slip))
}

fn correction(puzzle: Puzzle, book: Book, notes: [Jotting]) -> Hint? {
  wrong = book.stops().first_where(stop => not puzzle.solution.rule(stop).extends(book.rule(stop)))
  if wrong is some(stop) { return :mistake(stop) }
  :wrong_note(try first_wrong_note(puzzle, book, notes))
}

fn easiest(choices: [Lead], puzzle: Puzzle, book: Book) -> Lead? {
  choices.min_by(lead => (not lead.is_plain, effort(lead, puzzle, book)))
}

// The note is wrong, and its slip isn't Explained.
spec fn is_astray(place: Place, puzzle: Puzzle, book: Book, notes: [Jotting]) -> Bool {
  slip = puzzle.slips.get(place.slip) else return false
  is_wrong(puzzle, notes, place) and not slip.is_explained_by(book)
}

spec fn comes_before(first: Place, second: Place) -> Bool {
  first.slip < second.slip or (first.slip == second.slip and first.position < second.position)
}

fn first_wrong_note(puzzle: Puzzle, book: Book, notes: [Jotting]) -> Place? {
  for index, slip in puzzle.slips {
    if slip.is_explained_by(book) { continue }
    for position in 0..slip.marks.size {
      place = Place { slip: index, position }
      if is_wrong(puzzle, notes, place) { return place }
    }
  }

  none
}

// Any hint that isn't about notes is the one that would be given without them.
pub proof fn notes_leave_other_hints_alone(puzzle: Puzzle, book: Book, notes: [Jotting]) {
  spec hint = next_hint(puzzle, book, notes)
  claim hint is some(:wrong_note(_)) or hint == next_hint(puzzle, book, [])
}

// All that a memo says. The step is on the slip that's named, at the stops that are named. That
// slip and the book leave no other choice, the book doesn't say so yet, and a plain lead can be
// read off.
spec fn is_true(lead: Lead, puzzle: Puzzle, book: Book) -> Bool {
  slip = puzzle.slips.get(lead.slip) else return false
  finding = lead.finding
  marks = work_through(slip, book).marks
  puzzle.solution.rule(finding.stop).extends(finding.rule)
    and finding.is_true_of(slip, puzzle.solution)
    and is_forced(finding, slip, book)
    and not book.rule(finding.stop).extends(finding.rule)
    and lead.is_plain
      == (marks[finding.position].stop() == finding.stop
        and marks[finding.next_position].extends(finding.rule))
}

fn leads(puzzle: Puzzle, book: Book) -> List<Lead> {
  claim if puzzle.solution.extends(book) {
    every lead in result { is_true(lead, puzzle, book) }
  }

  var found = List<Lead>()
  for index, slip in puzzle.slips {
    invariant if puzzle.solution.extends(book) {
      every lead in found { is_true(lead, puzzle, book) }
    }

    for finding in findings(slip, book) {
      found.push(Lead { slip: index, finding, is_plain: is_plain(finding, slip, book) })
    }
  }

  found
}

fn is_plain(finding: Finding, slip: Slip, book: Book) -> Bool {
  marks = work_through(slip, book).marks
  marks[finding.position] == Mark.of(finding.stop)
    and marks[finding.next_position].extends(finding.rule)
}

// Counts the halves that are missing from the stops nearby.
fn effort(lead: Lead, puzzle: Puzzle, book: Book) -> Int {
  marks = work_through(puzzle.slips[lead.slip], book).marks
  position = lead.finding.position
  nearby = marks[max(position - 1, 0)..min(position + 3, marks.size)]
  nearby.count(mark => mark.office is none) + nearby.count(mark => mark.seal is none)
}
