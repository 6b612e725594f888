import ./grade { Docket, Grade, cases_per_grade }
import ./notation { jottings, mark, place, stop }
import ./setter { set_puzzle }

fn finished_by_hints(puzzle: Puzzle, start: Book) -> Book {
  var book = start
  while next_hint(puzzle, book, []) is some(hint) {
    :lead(lead) = hint else panic("a right rule was called a mistake")
    before = book.rule(lead.finding.stop)
    expect not before.extends(lead.finding.rule)
    book.write(lead.finding.stop, before.filled_from(lead.finding.rule))
  }

  book
}

test "hints alone finish all thousand cases" {
  set_time_limit(5m)
  grade = each(Grade.junior, Grade.senior, Grade.registrar, Grade.secretary)
  for number in 1..=cases_per_grade {
    puzzle = set_puzzle(Docket { grade, number })
    expect finished_by_hints(puzzle, puzzle.printed) == puzzle.solution
  }
}

// The player begins with some of the right answers, which may have been lucky guesses.
test "hints alone finish any case" (docket: Docket, head_start: List<(Stop, Bool)>) {
  set_time_limit(2m)
  puzzle = set_puzzle(docket)
  var book = copy puzzle.printed
  for (known, is_office) in head_start {
    answer = puzzle.solution.rule(known)
    half = if is_office { Mark { office: answer.office } } else { Mark { seal: answer.seal } }
    book.write(known, book.rule(known).filled_from(half))
  }

  expect finished_by_hints(puzzle, book) == puzzle.solution
}

test "a wrong half is pointed out before anything else" {
  puzzle = set_puzzle(Docket { grade: :junior, number: 1 })
  var book = copy puzzle.printed
  book.write(stop("Ib"), mark(each("F.", ".b", "Hb")))
  expect next_hint(puzzle, book, jottings(each("", "1.2=D"))) == some(:mistake(stop("Ib")))
}

// The first two letters went by "Ar Bb Cb Br Ab Db" and "Gb Dr Eb Fr Ir".
test "then comes the first wrong note, by slip and then stop, unless its slip is Explained" {
  puzzle = set_puzzle(Docket { grade: :junior, number: 1 })
  (notes, named) = each(
    ("2.2=b 1.5=Ar 1.3=r", "1.3"),
    ("2.2=b 1.5=BCrb 1.3=rb", "1.5"),
    ("4.3=A 2.2=b 1.5=AEb", "2.2"),
  )

  expect next_hint(puzzle, puzzle.printed, jottings(notes)) == some(:wrong_note(place(named)))

  var book = copy puzzle.printed
  for word in ["Gb", "Dr", "Eb"] { book.write(stop(word), puzzle.solution.rule(stop(word))) }
  expect next_hint(puzzle, book, jottings("2.2=b 4.3=A")) == some(:wrong_note(place("4.3")))
  expect next_hint(puzzle, book, jottings("2.2=b 1.5=Ab")) == next_hint(puzzle, book, [])
}
