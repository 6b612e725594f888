import ./book { Book }
import ./deduction { Finding, findings }
import ./mark { Mark }
import ./pencil { work_through }
import ./puzzle { Puzzle }
import ./slip { Slip }
import ./town { Stop }

// A lead is plain if it can be read straight off the slip, pencil marks and all.
pub data Lead { slip: Size, finding: Finding, is_plain: Bool }

pub type Hint = mistake(Stop) | lead(Lead)

// Points out a wrong rule if there is one, since nothing sound can be built on it. Otherwise it
// gives the easiest next deduction.
pub fn next_hint(puzzle: Puzzle, book: Book) -> Hint? {
  claim if result is some(:mistake(stop)) {
    not puzzle.solution.rule(stop).extends(book.rule(stop))
  }

  claim if result is some(:lead(lead)) and book.seal_count == puzzle.solution.seal_count {
    puzzle.solution.extends(book) and is_true(lead, puzzle)
  }

  wrong = book.stops().first_where(stop => not puzzle.solution.rule(stop).extends(book.rule(stop)))
  if wrong is some(stop) { return :mistake(stop) }
  :lead(try leads(puzzle, book).min_by(lead => (not lead.is_plain, effort(lead, puzzle, book))))
}

spec fn is_true(lead: Lead, puzzle: Puzzle) -> Bool {
  puzzle.solution.rule(lead.finding.stop).extends(lead.finding.rule)
}

fn leads(puzzle: Puzzle, book: Book) -> List<Lead> {
  claim if puzzle.solution.extends(book) {
    every lead in result { is_true(lead, puzzle) }
  }

  var found = List<Lead>()
  for index, slip in puzzle.slips {
    invariant if puzzle.solution.extends(book) {
      every lead in found { is_true(lead, puzzle) }
    }

    for finding in findings(slip, book) {
      found.push(Lead { slip: index, finding, is_plain: is_plain(finding, slip, book) })
    }
  }

  found
}

fn is_plain(finding: Finding, slip: Slip, book: Book) -> Bool {
  marks = work_through(slip, book).marks
  marks[finding.position] == Mark.of(finding.stop)
    and marks[finding.next_position].extends(finding.rule)
}

// Counts the halves that are missing from the stops nearby.
fn effort(lead: Lead, puzzle: Puzzle, book: Book) -> Int {
  marks = work_through(puzzle.slips[lead.slip], book).marks
  position = lead.finding.position
  nearby = marks[max(position - 1, 0)..min(position + 3, marks.size)]
  nearby.count(mark => mark.office is none) + nearby.count(mark => mark.seal is none)
}
