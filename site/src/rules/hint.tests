import ./grade { Docket, Grade, cases_per_grade }
import ./notation { book_with, jottings, mark, place, stop }
import ./setter { set_puzzle }

fn finished_by_hints(puzzle: Puzzle, start: Book) -> Book {
  var book = start
  while next_hint(puzzle, book, []) is some(hint) {
    :lead(lead) = hint else panic("a right rule was called a mistake")
    before = book.rule(lead.finding.stop)
    expect not before.extends(lead.finding.rule)
    book.write(lead.finding.stop, before.filled_from(lead.finding.rule))
  }

  book
}

test "hints alone finish all thousand cases" {
  set_time_limit(5m)
  grade = each(Grade.junior, Grade.senior, Grade.registrar, Grade.secretary)
  for number in 1..=cases_per_grade {
    puzzle = set_puzzle(Docket { grade, number })
    expect finished_by_hints(puzzle, puzzle.printed) == puzzle.solution
  }
}

// The player begins with some of the right answers, which may have been lucky guesses.
fn begun(puzzle: Puzzle, head_start: [(Stop, Bool)]) -> Book {
  var book = copy puzzle.printed
  for (known, is_office) in head_start {
    answer = puzzle.solution.rule(known)
    half = if is_office { Mark { office: answer.office } } else { Mark { seal: answer.seal } }
    book.write(known, book.rule(known).filled_from(half))
  }

  book
}

test "hints alone finish any case" (docket: Docket, head_start: List<(Stop, Bool)>) {
  set_time_limit(2m)
  puzzle = set_puzzle(docket)
  expect finished_by_hints(puzzle, begun(puzzle, head_start)) == puzzle.solution
}

test "a wrong half is pointed out before anything else" {
  puzzle = set_puzzle(Docket { grade: :junior, number: 1 })
  var book = copy puzzle.printed
  book.write(stop("Ib"), mark(each("F.", ".b", "Hb")))
  expect next_hint(puzzle, book, jottings(each("", "1.2=D"))) == some(:mistake(stop("Ib")))
}

// The first two letters went by "Ar Bb Cb Br Ab Db" and "Gb Dr Eb Fr Ir".
test "then comes the first wrong note, by slip and then stop, unless its slip is Explained" {
  puzzle = set_puzzle(Docket { grade: :junior, number: 1 })
  (notes, named) = each(
    ("2.2=b 1.5=Ar 1.3=r", "1.3"),
    ("2.2=b 1.5=BCrb 1.3=rb", "1.5"),
    ("4.3=A 2.2=b 1.5=AEb", "2.2"),
  )

  expect next_hint(puzzle, puzzle.printed, jottings(notes)) == some(:wrong_note(place(named)))

  var book = copy puzzle.printed
  for word in ["Gb", "Dr", "Eb"] { book.write(stop(word), puzzle.solution.rule(stop(word))) }
  expect next_hint(puzzle, book, jottings("2.2=b 4.3=A")) == some(:wrong_note(place("4.3")))
  expect next_hint(puzzle, book, jottings("2.2=b 1.5=Ab")) == next_hint(puzzle, book, [])
}

fn first_case_with(rules: Str) -> (Puzzle, Book) {
  puzzle = set_puzzle(Docket { grade: :junior, number: 1 })
  (puzzle, book_with(puzzle.printed, rules))
}

test "a slip's hint is the easiest step on that slip, if it has one" {
  (rules, slip, from) = each(
    ("", 4, some(1)),
    ("", 5, some(5)),
    ("Gr>Hb", 4, some(4)),
    ("Gr>Hb", 3, some(2)),
    ("Gb>D. Eb>Fr", 2, none),
  )

  (puzzle, book) = first_case_with(rules)
  hint = hint_for_slip(puzzle, book, [], slip - 1)
  if from is some(number) {
    expect hint is :lead(lead) and lead.slip == slip - 1 and lead.finding.position == number - 1
  } else {
    expect hint == :no_lead(slip - 1)
  }
}

test "a wrong rule, and then a wrong note, come before a slip's own hint" {
  slip = each(0..5)
  (puzzle, book) = first_case_with("Gb>D. Eb>Fr")
  expect hint_for_slip(puzzle, book, jottings("4.3=A 1.5=A"), slip) == :wrong_note(place("4.3"))
  expect hint_for_slip(puzzle, book, jottings("4.3=I 1.5=A"), slip)
    == hint_for_slip(puzzle, book, [], slip)

  (_, mistaken) = first_case_with("Gb>D. Eb>Fr Hr>Gb")
  expect hint_for_slip(puzzle, mistaken, jottings("4.3=A"), slip) == :mistake(stop("Hr"))
}

// This is why. The wrong rule leaves slip 1 with no stamp, and leads it to another wrong rule.
test "a step that's worked out from a wrong rule can be false" {
  (puzzle, book) = first_case_with("Br>E.")
  expect work_through(puzzle.slips[0], book).verdict is :open
  expect findings(puzzle.slips[0], book)
    .any(it => not puzzle.solution.rule(it.stop).extends(it.rule))
}

test "asking one slip agrees with Hint when that slip has the easiest step of all" (
  docket: Docket,
  head_start: List<(Stop, Bool)>,
) {
  set_time_limit(2m)
  puzzle = set_puzzle(docket)
  book = begun(puzzle, head_start)
  if next_hint(puzzle, book, []) is some(:lead(lead)) {
    expect hint_for_slip(puzzle, book, [], lead.slip) == :lead(lead)
  }
}

test "asking each slip in turn finishes a case, and writes no wrong rule" (docket: Docket) {
  set_time_limit(2m)
  puzzle = set_puzzle(docket)
  var book = copy puzzle.printed
  while book != puzzle.solution {
    before = copy book
    for slip in 0..puzzle.slips.size {
      match hint_for_slip(puzzle, book, [], slip) {
        :lead(lead) => {
          expect lead.slip == slip
          found = lead.finding
          book.write(found.stop, book.rule(found.stop).filled_from(found.rule))
        }
        other => expect other == :no_lead(slip)
      }
    }

    expect book != before
  }
}
