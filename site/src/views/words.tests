import ../rules/notation { slip_of, stop, stops }

test "a dispute names its own stop, seal and numbers, counting from one" {
  slip = slip_of("Ar .. .. .. .. .. Hg", :hats)
  expect describe_clash(:wrong_turn(stop("Fg"), 5), :first, slip)
    == "Your book sends it on from Fog under green in a way that doesn't fit stop 6."
  expect describe_clash(:wrong_turn(stop("Cy"), 0), :first, slip)
    == "Your book sends it on from Clocks under gold in a way that doesn't fit stop 1."
  expect describe_clash(:early_delivery(4), :first, slip)
    == "Your book has it delivered to Hats at stop 5."
  expect describe_clash(:early_repeat(5, 1), :first, slip)
    == "Your book has stop 6 repeat stop 2, so it would circle from there."
  expect describe_clash(:early_delivery(2), :second(stop("Eg")), slip)
    == "Your book sends it round again from Etiquette under green, and then has it delivered to Hats at stop 3."
}

test "a test letter's report names the stop where it ended, or came back" {
  route = stops("Ar Bg Cy Fb Cg")
  expect describe_fate(:delivered, route[..2]) == "Delivered to Bells under green, after 1 hop."
  expect describe_fate(:circling(3), route) == "Back at Fog under blue, so it will circle forever."
  expect describe_fate(:held, route[..3])
    == "Held at Clocks under gold. Write that rule, and it will carry on."
}
