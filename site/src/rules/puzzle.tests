import ./notation { book_of, slip_of }

// Every rule but the two for Anchors.
const printed = book_of(2, """
  Br>Cr Bb>Cb Cr>Fr Cb>Fb Dr>Gr Db>Gb Er>Dr Eb>Db
  Fr>Ir Fb>Ib Gr>Hr Gb>Hb Hr>Er Hb>Eb Ir>Hr Ib>Hb
  """)

const by_bells = slip_of("Ar .. Cb", :clocks)

test "slips that settle every blank make a puzzle" {
  puzzle = certify(printed, [by_bells, slip_of("Ab .. Gr", :gardens)]) else panic("it was refused")
  expect puzzle.solution.rule(Stop { office: :anchors, seal: :red }).stop()?.text()
    == "Bells under blue"
  expect puzzle.solution.rule(Stop { office: :anchors, seal: :blue }).stop()?.text()
    == "Delays under red"
}

test "slips that leave a rule unused, or leave a choice, don't" {
  expect certify(printed, [by_bells]) is none
  expect certify(printed, [by_bells, slip_of("Ab .. G.", :gardens)]) is none
}

test "slips that contradict each other don't" {
  slips = [by_bells, slip_of("Ab .. Gr", :gardens), slip_of("Ar Db", :delays)]
  expect certify(printed, slips) is none
}
