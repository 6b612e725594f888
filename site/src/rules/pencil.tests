import ./grade { Docket }
import ./notation { book_of, marks, slip_of, stop }
import ./setter { set_puzzle }

const to_fog = slip_of("Ar .. C. .. Fb", :fog)

test "rules fill in the missing stops, as far as they go" {
  workings = work_through(to_fog, book_of(2, "Ar>Bb Bb>.r"))
  expect workings == Workings { marks: marks("Ar Bb Cr .. Fb"), verdict: :open }
}

test "the pencil starts again from a whole stop after a gap" {
  workings = work_through(slip_of("Ar .. Cb .. Ib", :ink), book_of(2, "Cb>F."))
  expect workings.marks == marks("Ar .. Cb F. Ib")
}

test "a slip is explained once its letter arrives as it says" {
  slip = slip_of("Ar .. E. Fb", :fog)
  expect work_through(slip, book_of(2, "Ar>Db Db>Er Er>F.")).verdict == :open
  expect work_through(slip, book_of(2, "Ar>Db Db>Er Er>Fb")).verdict == :explained
}

test "a wrong office or a wrong final seal contradicts the slip" {
  expect work_through(to_fog, book_of(2, "Ar>Bb Bb>E.")).verdict
    == :contradicted(:wrong_turn(stop("Bb"), 2), :first)
  expect work_through(slip_of("Ar Bb", :bells), book_of(2, "Ar>Br")).verdict
    == :contradicted(:wrong_turn(stop("Ar"), 1), :first)
}

test "a letter may not arrive early, or circle when it was delivered" {
  expect work_through(slip_of("Ar .. .. Db", :delays), book_of(2, "Ar>D.")).verdict
    == :contradicted(:early_delivery(1), :first)
  expect work_through(slip_of("Ar .. .. Db", :delays), book_of(2, "Ar>Bb Bb>Ar")).verdict
    == :contradicted(:early_repeat(2, 0), :first)
}

test "a complaint is explained only if the loop closes where it says" {
  slip = slip_of("Ar B. E. D. ..", :ink, fate: :circling(1))
  expect work_through(slip, book_of(2, "Ar>Bb Bb>Er Er>Dr Dr>Eb Eb>Bb")).verdict == :explained
  expect work_through(slip, book_of(2, "Ar>Bb Bb>Er Er>Dr Dr>Eb Eb>Br")).verdict
    == :contradicted(:wrong_turn(stop("Eb"), 1), :first)
}

test "the end of a loop fills in its start, and what follows that" {
  slip = slip_of("Ar B. E. D. Eb", :ink, fate: :circling(1))
  expect work_through(slip, book_of(2, "Eb>Bb Bb>Er")).marks == marks("Ar Bb Er D. Eb")
}

test "a loop that would close at the letter's address is disputed on the second lap" {
  slip = slip_of("Ar .. Cb Fr Eb", :delays, fate: :circling(1))
  expect work_through(slip, book_of(2, "Eb>D.")) == Workings {
    marks: marks("Ar D. Cb Fr Eb"),
    verdict: :contradicted(:early_delivery(1), :second(stop("Eb"))),
  }
}

test "a clash is on the second lap only if it needs what the loop's last rule pencils in" {
  slip = slip_of("Ar .. Cb .. Eb", :delays, fate: :circling(1))
  expect work_through(slip, book_of(2, "Eb>Bb Cb>Bb")).verdict
    == :contradicted(:early_repeat(3, 1), :second(stop("Eb")))
  expect work_through(
    slip_of("Ar .. Cb F. Eb", :delays, fate: :circling(1)),
    book_of(2, "Eb>Bb Cb>B."),
  )
    == Workings {
      marks: marks("Ar Bb Cb F. Eb"),
      verdict: :contradicted(:wrong_turn(stop("Cb"), 3), :first),
    }
}

test "a finished book leaves no slip undecided" (docket: Docket, changes: List<(Stop, Stop)>) {
  set_time_limit(2m)
  puzzle = set_puzzle(docket)
  var book = copy puzzle.solution
  for (from, wish) in changes {
    neighbors = from.office.neighbors()
    book.write(from, Mark { office: neighbors[Int(wish.office) % neighbors.size], seal: wish.seal })
  }

  for slip in puzzle.slips { expect work_through(slip, book).verdict is not :open }
}
