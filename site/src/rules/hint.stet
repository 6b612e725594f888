import ./book { Book }
import ./deduction { Finding, findings, is_forced }
import ./mark { Mark }
import ./note { Jotting, Place, is_wrong }
import ./pencil { work_through }
import ./puzzle { Puzzle }
import ./slip { Slip }
import ./town { Stop }

// A lead is plain if it can be read straight off the slip, pencil marks and all.
pub data Lead { slip: Size, finding: Finding, is_plain: Bool }

// Only a hint that's asked of one slip can be `no_lead`.
pub type Hint = mistake(Stop) | wrong_note(Place) | lead(Lead) | no_lead(slip: Size)

// Points out a wrong rule if there is one, since nothing sound can be built on it, and then a wrong
// note. Otherwise it gives the easiest next deduction.
pub fn next_hint(puzzle: Puzzle, book: Book, jottings: [Jotting]) -> Hint? {
  claim if result is some(:mistake(stop)) {
    not puzzle.solution.rule(stop).extends(book.rule(stop))
  }

  claim if result is some(:lead(lead)) and book.seal_count == puzzle.solution.seal_count {
    puzzle.solution.extends(book) and is_true(lead, puzzle, book)
  }

  // No wrong rule goes unmentioned, and no hint is about a rule that the player can't change.
  claim if book.extends(puzzle.printed) {
    match result {
      some(:mistake(stop)) => puzzle.printed.rule(stop).is_blank()
      some(:lead(lead)) => puzzle.printed.rule(lead.finding.stop).is_blank()
      some(:wrong_note(_)) | none => puzzle.solution.extends(book)
      some(:no_lead(_)) => false
    }
  }

  // The note that's named is the first that's wrong, and none is passed over for a lead.
  claim match result {
    some(:mistake(_)) => true
    some(:wrong_note(named)) => is_astray(named, puzzle, book, jottings) and every place: Place {
      if comes_before(place, named) { not is_astray(place, puzzle, book, jottings) }
    }
    else => every place: Place { not is_astray(place, puzzle, book, jottings) }
  }

  if correction(puzzle, book, jottings) is some(hint) { return hint }
  :lead(try leads(puzzle, book).min_by(lead => rank(lead, puzzle, book)))
}

// Gives the easiest next deduction on one slip. A wrong rule or note still comes first.
pub fn hint_for_slip(puzzle: Puzzle, book: Book, jottings: [Jotting], slip: Size) -> Hint {
  // Apart from that, the notes make no difference.
  claim match (next_hint(puzzle, book, jottings), easiest_on(slip, puzzle, book)) {
    (some(:mistake(stop)), _) => result == :mistake(stop)
    (some(:wrong_note(place)), _) => result == :wrong_note(place)
    (_, some(lead)) => result == :lead(lead)
    (_, none) => result == :no_lead(slip)
  }

  // It never talks the player into a wrong rule, whatever is in the book.
  claim if result is :lead(lead) and book.seal_count == puzzle.solution.seal_count {
    puzzle.solution.extends(book) and is_true(lead, puzzle, book)
  }

  claim if result is :lead(lead) and book.extends(puzzle.printed) {
    puzzle.printed.rule(lead.finding.stop).is_blank()
  }

  if correction(puzzle, book, jottings) is some(hint) { return hint }
  :lead(easiest_on(slip, puzzle, book) else return :no_lead(slip))
}

fn easiest_on(slip: Size, puzzle: Puzzle, book: Book) -> Lead? {
  claim if result is some(lead) {
    lead.slip == slip and leads(puzzle, book).has(lead) and every other in leads(puzzle, book) {
      other.slip != slip or rank(lead, puzzle, book) <= rank(other, puzzle, book)
    }
  }

  // A slip is only said to have no step if it settles nothing new.
  claim if result is none and slip < puzzle.slips.size {
    findings(puzzle.slips[slip], book).is_empty()
  }

  leads(puzzle, book).filter(lead => lead.slip == slip).min_by(lead => rank(lead, puzzle, book))
}

fn correction(puzzle: Puzzle, book: Book, jottings: [Jotting]) -> Hint? {
  wrong = book.stops().first_where(stop => not puzzle.solution.rule(stop).extends(book.rule(stop)))
  if wrong is some(stop) { return :mistake(stop) }
  :wrong_note(try first_wrong_note(puzzle, book, jottings))
}

// The lowest is the easiest.
fn rank(lead: Lead, puzzle: Puzzle, book: Book) -> (Bool, Int) {
  (not lead.is_plain, effort(lead, puzzle, book))
}

// The note is wrong, and its slip isn't Explained.
spec fn is_astray(place: Place, puzzle: Puzzle, book: Book, jottings: [Jotting]) -> Bool {
  slip = puzzle.slips.get(place.slip) else return false
  is_wrong(puzzle, jottings, place) and not slip.is_explained_by(book)
}

spec fn comes_before(first: Place, second: Place) -> Bool {
  first.slip < second.slip or (first.slip == second.slip and first.position < second.position)
}

fn first_wrong_note(puzzle: Puzzle, book: Book, jottings: [Jotting]) -> Place? {
  for index, slip in puzzle.slips {
    if slip.is_explained_by(book) { continue }
    for position in 0..slip.marks.size {
      place = Place { slip: index, position }
      if is_wrong(puzzle, jottings, place) { return place }
    }
  }

  none
}

// Any hint that isn't about notes is the one that would be given without them.
pub proof fn notes_leave_other_hints_alone(puzzle: Puzzle, book: Book, jottings: [Jotting]) {
  spec hint = next_hint(puzzle, book, jottings)
  claim hint is some(:wrong_note(_)) or hint == next_hint(puzzle, book, [])
}

// All that a memo says. The step is on the slip that's named, at the stops that are named. That
// slip and the book leave no other choice, the book doesn't say so yet, and a plain lead can be
// read off.
spec fn is_true(lead: Lead, puzzle: Puzzle, book: Book) -> Bool {
  slip = puzzle.slips.get(lead.slip) else return false
  finding = lead.finding
  marks = work_through(slip, book).marks
  puzzle.solution.rule(finding.stop).extends(finding.rule)
    and finding.is_true_of(slip, puzzle.solution)
    and is_forced(finding, slip, book)
    and not book.rule(finding.stop).extends(finding.rule)
    and lead.is_plain
      == (marks[finding.position].stop() == finding.stop
        and marks[finding.next_position].extends(finding.rule))
}

fn leads(puzzle: Puzzle, book: Book) -> List<Lead> {
  claim if puzzle.solution.extends(book) {
    every lead in result { is_true(lead, puzzle, book) }
  }

  // No slip's findings are left out.
  claim every index, slip in puzzle.slips {
    every finding in findings(slip, book) {
      any lead in result { lead.slip == index and lead.finding == finding }
    }
  }

  var found = List<Lead>()
  for index, slip in puzzle.slips {
    invariant if puzzle.solution.extends(book) {
      every lead in found { is_true(lead, puzzle, book) }
    }

    for finding in findings(slip, book) {
      found.push(Lead { slip: index, finding, is_plain: is_plain(finding, slip, book) })
    }
  }

  found
}

fn is_plain(finding: Finding, slip: Slip, book: Book) -> Bool {
  marks = work_through(slip, book).marks
  marks[finding.position] == Mark.of(finding.stop)
    and marks[finding.next_position].extends(finding.rule)
}

// Counts the halves that are missing from the stops nearby.
fn effort(lead: Lead, puzzle: Puzzle, book: Book) -> Int {
  marks = work_through(puzzle.slips[lead.slip], book).marks
  position = lead.finding.position
  nearby = marks[max(position - 1, 0)..min(position + 3, marks.size)]
  nearby.count(mark => mark.office is none) + nearby.count(mark => mark.seal is none)
}
