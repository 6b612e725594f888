import ./entries { with_rule }
import ./notation { book_of, mark, stop }

const printed = book_of(2, "Cr>Fr")

// Plays moves such as "Ar>Bb ?", where a question mark is a hint.
fn played(moves: Str, take file: CaseFile = CaseFile {}) -> CaseFile {
  for move in moves.words() {
    if move.cut('>') is (from, some(to)) {
      file.entries = with_rule(file.entries, stop(from), mark(to))
    } else {
      file.count_hint(printed)
    }
  }

  file
}

// An entry that's unlawful, or that's for a printed rule, isn't one of the case's rules.
expect played("? Ar>Ib ? Cr>Bb ?").hints_taken == 1

test "two tabs' hints add up, and asking again about the rules that stand is still free" {
  (own, theirs, total) = each(
    ("?", "?", 1),
    ("Ar>Bb", "? Dr>Eb ?", 2),
    ("?", "Dr>Eb ?", 2),
    ("Ar>Bb ?", "?", 2),
    ("Ar>Bb ?", "Ar>Bb ?", 1),
    ("Ar>Bb ?", "Dr>Eb ?", 2),
    ("? Ar>Bb ?", "Dr>Eb Dr>..", 2),
  )

  base = played("? Hr>Er")
  var file = played(own, file: base)
  file.merge(base, played(theirs, file: base), printed)
  expect file.hints_taken == 1 + total
  expect played("?", file: file) == file
}

test "the same rules in another order replace nothing" {
  base = played("Ar>Bb Dr>Eb")
  var file = played("Eb>Fr", file: base)
  file.merge(base, played("Ar>Db Ar>Bb", file: base), printed)
  expect file == played("Ar>Bb Dr>Eb Eb>Fr")
}
