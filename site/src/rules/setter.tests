import codec
import sha256 { Sha256 }
import ./grade { cases_per_grade }
import ./notation { book_of, spelled }

test "every case can be set, and is what its grade promises" {
  set_time_limit(5m)
  grade = each(Grade.junior, Grade.senior, Grade.registrar, Grade.secretary)
  for number in 1..=cases_per_grade {
    puzzle = set_puzzle(Docket { grade, number })
    expect puzzle.printed.unfinished().size == 9 * grade.seal_count - grade.printed_rules
    expect puzzle.slips.count(slip => slip.fate is :delivered) == grade.deliveries
    expect puzzle.slips.count(slip => slip.fate is :circling(_)) == grade.complaints
    expect puzzle.slips.any(slip => slip.marks.any(mark => mark.is_blank()))
    for slip in puzzle.slips {
      expect slip.marks[0].stop() == slip.letter.start
      expect not spelled(slip.marks).contains(" ..".repeat(grade.max_gap + 1))
      if slip.fate is :delivered { expect slip.marks.last()?.stop()?.office == slip.letter.to }
    }
  }
}

// Saved work and shared links name a case by its number alone, so cases must not change.
test "the first case stays as it was published" {
  puzzle = set_puzzle(Docket { grade: :junior, number: 1 })
  expect puzzle.printed == book_of(2, "Cr>Fr Cb>Br Er>Fr Fr>Ir")
  expect puzzle.slips.map(slip => spelled(slip.marks)) == [
    "Ar .b C. Br .. Db",
    "Gb D. Eb Fr Ir",
    "Fr .. Fb .. .r ..",
    "Gr Hb .. H. .r Fr",
    "Br Ab .. Ar Bb Cb",
  ]
}

test "the last case of each grade begins as it was published" {
  first_slips =
    Grade.all.map(grade => spelled(set_puzzle(Docket { grade, number: 250 }).slips[0].marks))
  expect first_slips
    == ["Bb C. Fb C. Br ..", "Ib .r .. .r C. .. Ey", "Ey Hb .. .y Ay", "Cg .. .g .. .. H."]
}

// All that makes a case what it is, in words that don't depend on how its types are laid out.
fn transcript(puzzle: Puzzle) -> Text {
  var lines = [puzzle.printed, puzzle.solution].map(
    book => spelled(book.stops().map(stop => book.rule(stop)))
  )
  for slip in puzzle.slips {
    ending = if slip.fate is :circling(back_to) { "back to {back_to}" } else { "delivered" }
    lines.push("{spelled(slip.marks)} for {slip.letter.to.initial}, {ending}")
  }

  "{lines.join("\n")}\n\n"
}

// If this fails, people's saved work and links now lead to other puzzles. Undo the change, or
// publish the new cases under new codes.
test "all thousand cases stay as they were published" {
  set_time_limit(5m)
  (grade, published) = each(
    ("junior", "3487c49de242fcbe"),
    ("senior", "4cd4ec3ecd05fa64"),
    ("registrar", "20b30108c8410568"),
    ("secretary", "96c231ef5487449a"),
  )

  var fingerprint = Sha256()
  for number in 1..=250 {
    docket = Docket.from_code("{grade}-{number}") else panic("{grade}-{number} has gone")
    fingerprint.add(transcript(set_puzzle(docket)))
  }

  expect codec.hex(fingerprint.digest()[..8]) == published
}

// Counts the books that explain the slips, by trying every rule that a held letter could be given.
// It knows nothing of the deductions.
fn count_solutions(book: Book, slips: [Slip]) -> Int {
  var waiting = List<(Int, Stop)>()
  for slip in slips {
    journey = send(book, slip.letter)
    if journey.fate is not :held {
      if not slip.describes(journey) { return 0 }
      continue
    }

    if journey.stops.size > slip.marks.size { return 0 }
    for position, stop in journey.stops {
      if not slip.marks[position].allows(stop) { return 0 }
    }

    waiting.push((slip.marks.size - journey.stops.size, journey.stops[journey.stops.size - 1]))
  }

  (_, held_at) = waiting.min_by(((stops_left, _)) => stops_left) else {
    return if book.unfinished().is_empty() { 1 } else { 2 }
  }

  book.stops().sum(to => {
    var guess = copy book
    if guess.write(held_at, Mark.of(to)) { count_solutions(guess, slips) } else { 0 }
  })
}

test "a plain search finds just one solution too" {
  set_time_limit(2m)
  grade = each(Grade.junior, Grade.senior, Grade.registrar)
  puzzle = set_puzzle(Docket { grade, number: each(1..=5) })
  expect count_solutions(puzzle.printed, puzzle.slips) == 1
  expect count_solutions(puzzle.printed, puzzle.slips[..1]) > 1
}
