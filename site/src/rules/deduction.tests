import ./notation { book_of, slip_of }

test "two whole stops in a row give a rule, and half a stop gives half of one" {
  expect deduce(Book(2), [slip_of("Ar Bb E. H.", :hats)]) == book_of(2, "Ar>Bb Bb>E.")
}

test "only one office lies between the ends of a row" {
  expect deduce(Book(2), [slip_of("Ar .b Cr", :clocks)]) == book_of(2, "Ar>Bb Bb>Cr")
}

test "two offices lie between opposite corners of a square, so neither is assumed" {
  expect deduce(Book(2), [slip_of("Ar .b Er", :etiquette)]) == book_of(2, "Ar>.b")
}

test "a known rule that leads elsewhere rules a stop out" {
  found = deduce(book_of(2, "Br>E."), [slip_of("Ar B. Cr", :clocks)])
  expect found == book_of(2, "Br>E. Ar>Bb Bb>Cr")
}

test "a delivered letter can't have come back to an office under the same seal" {
  found = deduce(Book(2), [slip_of("Ar Bb A. Db", :delays)])
  expect found == book_of(2, "Ar>Bb Bb>Ab Ab>Db")
}

test "a letter that never arrived can't have passed through its address" {
  found = deduce(Book(2), [slip_of("Ar .b Er", :bells, fate: :circling(1))])
  expect found == book_of(2, "Ar>Db Db>Er Er>Db")
}

test "what one slip settles is used on another, whatever their order" {
  slips = [slip_of("Ar B. Cb", :clocks), slip_of("Db Ar Bb", :bells)]
  expect deduce(Book(2), slips) == book_of(2, "Db>Ar Ar>Bb Bb>Cb")
}
