import ./notation { book_of, stop, stops }

const to_fog = Letter { start: stop("Ar"), to: :fog }

test "a letter is delivered as soon as it reaches its address" {
  journey = send(book_of(2, "Ar>Bb Bb>Cb Cb>Fr Fr>Ir"), to_fog)
  expect journey == Journey { stops: stops("Ar Bb Cb Fr"), fate: :delivered }
}

test "an office may see a letter twice, under different seals" {
  journey = send(book_of(2, "Ar>Br Br>Ab Ab>Bb Bb>Er Er>Fb"), to_fog)
  expect journey == Journey { stops: stops("Ar Br Ab Bb Er Fb"), fate: :delivered }
}

test "a letter circles once it repeats an office with the same seal" {
  journey = send(book_of(2, "Ar>Br Br>Eb Eb>Db Db>Er Er>Br"), to_fog)
  expect journey == Journey { stops: stops("Ar Br Eb Db Er"), fate: :circling(1) }
  expect [4, 5, 6, 9].filter_map(hops => journey.stop_after(hops)) == stops("Er Br Eb Br")
}

test "a letter is held where a rule is only half written" {
  expect send(book_of(2, "Ar>Bb Bb>C."), to_fog) == Journey { stops: stops("Ar Bb"), fate: :held }
}

test "a letter that's posted at its own address goes nowhere" {
  journey = send(book_of(2, "Ar>Bb"), Letter { start: stop("Ar"), to: :anchors })
  expect journey == Journey { stops: stops("Ar"), fate: :delivered }
}
