import ./grade { Docket }
import ./notation
import ./setter { set_puzzle }

// Its first slip is "Ar .b C. Br .. Db".
const first_case = set_puzzle(Docket { grade: :junior, number: 1 })

test "choosing adds to a shortlist in the book's order, and choosing again takes off" {
  var note = Note {}
  for choice in [Choice.office(:etiquette), :office(:anchors), :seal(:blue), :seal(:red)] {
    note = note.toggled(choice)
  }

  expect note == Note { offices: [:anchors, :etiquette], seals: [:red, :blue] }
  expect note.toggled(:office(:etiquette)).toggled(:seal(:red)) == notation.note("Ab")
}

test "a note is left out if it's on a recorded half, has a seal that isn't in use, or has no stop" {
  saved = each("1.1=A", "1.2=Br", "1.3=Cr", "1.5=Ary", "1.7=A", "1.0=A", "6.2=A", "-1.2=A")
  expect lay_out(first_case, notation.jottings(saved)) == lay_out(first_case, [])
}

test "the last allowed note for a stop counts, and each of its choices counts once" {
  twice = Note { offices: [:ink, :bells, :ink] }
  jottings = notation.jottings("1.2=A 1.3=r")
    + [Jotting { place: notation.place("1.2"), note: twice }]
    + notation.jottings("1.2=r")
  expect lay_out(first_case, jottings)[0]
    == [".", "BI", "r", ".", ".", "."].map(word => notation.note(word))
}

test "a note replaces its stop's, and a blank one leaves nothing to save" {
  (before, place) = (notation.jottings("1.5=A 2.2=b"), notation.place("1.5"))
  expect with_note(before, place, notation.note("Er")) == notation.jottings("2.2=b 1.5=Er")
  expect with_note(before, place, Note {}) == notation.jottings("2.2=b")
}
