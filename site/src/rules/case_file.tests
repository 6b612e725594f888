import ./entries { with_rule }
import ./grade { Docket }
import ./notation { entries_of, jottings }
import ./note { with_note }
import ./setter { set_puzzle }

// Its rule for "Cr" is printed.
const first_case = set_puzzle(Docket { grade: :junior, number: 1 })

// Plays moves such as "Ar>Bb 1.5=AE ?", which are a rule, a note and a hint.
fn played(moves: Str, take file: CaseFile = CaseFile {}) -> CaseFile {
  for move in moves.words() {
    if move.has('>') {
      for entry in entries_of(move) {
        file.entries = with_rule(file.entries, entry.stop, entry.rule)
      }
    } else if move != "?" {
      for jotting in jottings(move) {
        file.jottings = with_note(file.jottings, jotting.place, jotting.note)
      }
    } else {
      file.count_hint(first_case)
    }
  }

  file
}

// An entry that's unlawful, or that's for a printed rule, isn't one of the case's rules.
expect played("? Ar>Ib ? Cr>Bb ?").hints_taken == 1

// The notes "2.2=b" and "1.3=r" are wrong, and "1.5=A" is right. The rule "Ar>Db" is wrong.
test "a hint about notes goes by the rules and the notes, and any other by the rules alone" {
  (moves, total) = each(
    ("2.2=b ? ?", 1),
    ("2.2=b ? 1.5=A ?", 2),
    ("2.2=b ? Ar>Bb ?", 2),
    ("2.2=b 1.3=r ? 2.2=. 2.2=b 1.1=B ?", 1),
    ("? 2.2=b ?", 2),
    ("? 1.5=A ?", 1),
    ("Ar>Db ? 2.2=b ?", 1),
    ("2.2=b ? 2.2=. ? 2.2=b ?", 1),
    ("2.2=b ? 2.2=. Ar>Bb ? Ar>.. 2.2=b ?", 3),
  )

  expect played(moves).hints_taken == total
  expect played(moves, file: CaseFile { is_closed: true }).hints_taken == 0
}

test "two tabs' hints add up, and asking again about the rules that stand is still free" {
  (own, theirs, total) = each(
    ("?", "?", 1),
    ("Ar>Bb", "? Dr>Eb ?", 2),
    ("?", "Dr>Eb ?", 2),
    ("Ar>Bb ?", "?", 2),
    ("Ar>Bb ?", "Ar>Bb ?", 1),
    ("Ar>Bb ?", "Dr>Eb ?", 2),
    ("? Ar>Bb ?", "Dr>Eb Dr>..", 2),
    ("2.2=b ?", "2.2=b ?", 1),
    ("2.2=b ?", "1.3=r ?", 2),
    ("2.2=b ?", "?", 2),
    ("?", "2.2=b ?", 2),
    ("1.5=A ?", "?", 1),
    ("?", "1.5=A ?", 1),
  )

  base = played("? Hr>Er")
  var file = played(own, file: base)
  file.merge(base, played(theirs, file: base), first_case)
  expect file.hints_taken == 1 + total
  expect played("?", file: file) == file
}

test "the same rules in another order replace nothing" {
  base = played("Ar>Bb Dr>Eb")
  var file = played("Eb>Fr", file: base)
  file.merge(base, played("Ar>Db Ar>Bb", file: base), first_case)
  expect file == played("Ar>Bb Dr>Eb Eb>Fr")
}

test "another tab's rules and notes each replace only their own kind, and only if they changed" {
  (theirs, merged) = each(
    ("Hr>Er", "Hr>Er 4.3=I"),
    ("2.2=r", "Dr>Eb 2.2=r"),
    ("1.5=.", "Dr>Eb 1.5=."),
    ("Hr>Er 2.2=r", "Hr>Er 2.2=r"),
    // These are the same notes in another order, and then with one that isn't allowed.
    ("1.5=. 1.5=A", "Dr>Eb 4.3=I"),
    ("1.1=B", "Dr>Eb 4.3=I"),
  )

  base = played("Ar>Bb 1.5=A 1.2=B")
  var file = played("Dr>Eb 4.3=I", file: base)
  file.merge(base, played(theirs, file: base), first_case)
  expect file == played(merged, file: base)
}
