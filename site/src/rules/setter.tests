import ./grade { cases_per_grade }
import ./notation { book_of, spelled }

test "every case can be set, and is what its grade promises" {
  set_time_limit(5m)
  grade = each(Grade.junior, Grade.senior, Grade.registrar, Grade.secretary)
  for number in 1..=cases_per_grade {
    puzzle = set_puzzle(Docket { grade, number })
    expect puzzle.printed.unfinished().size == 9 * grade.seal_count - grade.printed_rules
    expect puzzle.slips.count(slip => slip.fate is :delivered) == grade.deliveries
    expect puzzle.slips.count(slip => slip.fate is :circling(_)) == grade.complaints
    expect puzzle.slips.any(slip => slip.marks.any(mark => mark.is_blank()))
    for slip in puzzle.slips {
      expect slip.marks[0].stop() == slip.letter.start
      expect not spelled(slip.marks).contains(" ..".repeat(grade.max_gap + 1))
      if slip.fate is :delivered { expect slip.marks.last()?.stop()?.office == slip.letter.to }
    }
  }
}

// Saved work and shared links name a case by its number alone, so cases must not change.
test "the first case stays as it was published" {
  puzzle = set_puzzle(Docket { grade: :junior, number: 1 })
  expect puzzle.printed == book_of(2, "Cr>Fr Cb>Br Er>Fr Fr>Ir")
  expect puzzle.slips.map(slip => spelled(slip.marks)) == [
    "Ar .b C. Br .. Db",
    "Gb D. Eb Fr Ir",
    "Fr .. Fb .. .r ..",
    "Gr Hb .. H. .r Fr",
    "Br Ab .. Ar Bb Cb",
  ]
}

test "the last case of each grade begins as it was published" {
  first_slips =
    Grade.all.map(grade => spelled(set_puzzle(Docket { grade, number: 250 }).slips[0].marks))
  expect first_slips
    == ["Bb C. Fb C. Br ..", "Ib .r .. .r C. .. Ey", "Ey Hb .. .y Ay", "Cg .. .g .. .. H."]
}

// Counts the books that explain the slips, by trying every rule that a held letter could be given.
// It knows nothing of the deductions.
fn count_solutions(book: Book, slips: [Slip]) -> Int {
  var waiting = List<(Int, Stop)>()
  for slip in slips {
    journey = send(book, slip.letter)
    if journey.fate is not :held {
      if not slip.describes(journey) { return 0 }
      continue
    }

    if journey.stops.size > slip.marks.size { return 0 }
    for position, stop in journey.stops {
      if not slip.marks[position].allows(stop) { return 0 }
    }

    waiting.push((slip.marks.size - journey.stops.size, journey.stops[journey.stops.size - 1]))
  }

  (_, held_at) = waiting.min_by(((stops_left, _)) => stops_left) else {
    return if book.unfinished().is_empty() { 1 } else { 2 }
  }

  book.stops().sum(to => {
    var guess = copy book
    if guess.write(held_at, Mark.of(to)) { count_solutions(guess, slips) } else { 0 }
  })
}

test "a plain search finds just one solution too" {
  set_time_limit(2m)
  grade = each(Grade.junior, Grade.senior, Grade.registrar)
  puzzle = set_puzzle(Docket { grade, number: each(1..=5) })
  expect count_solutions(puzzle.printed, puzzle.slips) == 1
  expect count_solutions(puzzle.printed, puzzle.slips[..1]) > 1
}
