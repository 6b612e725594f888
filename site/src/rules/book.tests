const bells_red = Stop { office: :bells, seal: :red }

test "a rule is written a half at a time" {
  var book = Book(2)
  expect book.unfinished().size == 18
  expect book.write(bells_red, Mark { office: :clocks })
  expect book.next(bells_red) is none and book.unfinished().size == 18
  expect book.write(bells_red, Mark { office: :clocks, seal: :blue })
  expect book.next(bells_red) == Stop { office: :clocks, seal: :blue }
  expect book.unfinished().size == 17
}

test "a rule can't name a distant office, its own office, or a seal that isn't in use" {
  var book = Book(2)
  expect not book.write(bells_red, Mark { office: :delays })
  expect not book.write(bells_red, Mark { office: :bells })
  expect not book.write(bells_red, Mark { seal: :gold })
  expect not book.write(Stop { office: :bells, seal: :gold }, Mark { seal: :red })
  expect book == Book(2)
}
