import ./notation { book_of, mark, slip_of, stop }

// Every rule but the two for Anchors.
const printed = book_of(2, """
  Br>Cr Bb>Cb Cr>Fr Cb>Fb Dr>Gr Db>Gb Er>Dr Eb>Db
  Fr>Ir Fb>Ib Gr>Hr Gb>Hb Hr>Er Hb>Eb Ir>Hr Ib>Hb
  """)

const by_bells = slip_of("Ar .. Cb", :clocks)

test "slips that settle every blank make a puzzle" {
  puzzle = certify(printed, [by_bells, slip_of("Ab .. Gr", :gardens)]) else panic("it was refused")
  expect puzzle.solution.rule(Stop { office: :anchors, seal: :red }).stop()?.text()
    == "Bells under blue"
  expect puzzle.solution.rule(Stop { office: :anchors, seal: :blue }).stop()?.text()
    == "Delays under red"
}

test "slips that leave a rule unused, or leave a choice, don't" {
  expect certify(printed, [by_bells]) is none
  expect certify(printed, [by_bells, slip_of("Ab .. G.", :gardens)]) is none
}

test "slips that contradict each other don't" {
  slips = [by_bells, slip_of("Ab .. Gr", :gardens), slip_of("Ar Db", :delays)]
  expect certify(printed, slips) is none
}

test "slips that hide where a letter was posted, or its final seal, don't" {
  var slips = [by_bells, slip_of("Ab .. Gr", :gardens), slip_of("Br Cr", :clocks)]
  expect certify(printed, slips) is not none
  (position, smudged) = each((0, "B."), (0, ".r"), (0, ".."), (1, "C."))
  slips[2].marks[position] = mark(smudged)
  expect certify(printed, slips) is none
}

test "half a printed rule is refused, since the player couldn't finish it" {
  var half_printed = printed
  half_printed.write(stop("Ar"), mark(each("B.", ".b")))
  expect certify(half_printed, [by_bells, slip_of("Ab .. Gr", :gardens)]) is none
}
