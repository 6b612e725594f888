import ./notation { book_of, mark, stop }

test "entries go in the blanks, and never over a printed rule" {
  var entries = with_rule([], stop("Ab"), mark("D."))
  entries = with_rule(entries, stop("Ar"), mark("Dr"))
  entries = with_rule(entries, stop("Br"), mark("Ir"))
  expect fill_in(book_of(2, "Ar>Bb"), entries) == book_of(2, "Ar>Bb Ab>D.")
}

test "a rule can be replaced, or erased" {
  entries = with_rule([], stop("Ab"), mark("Dr"))
  expect fill_in(Book(2), with_rule(entries, stop("Ab"), mark("B."))) == book_of(2, "Ab>B.")
  expect with_rule(entries, stop("Ab"), mark("..")) == []
}
