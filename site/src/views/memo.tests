import test_tabs { BrowserTab, css, open_tab, wait }
import ../playing {
  cell, chosen_at, rule_in_book, solution, solution_without, stops_on_slip, take_notes, write_rules,
}
import ../rules/grade { Docket, Grade }
import ../rules/journey { send }
import ../rules/notation { mark }
import ../rules/puzzle { Puzzle }
import ../rules/setter { set_puzzle }

with test_tabs

test "a hint says where to look, then what's there, and can write it in" {
  tab = open_tab("/")
  tab.click("Hint")
  expect tab.texts(css("#slip-5 #memo p"))
    == ["The step from stop 5 to stop 6 shows something that your book doesn't say yet."]
  expect tab.texts(css(".hinted .position")) == ["5", "6"]
  tab.click("Tell me")
  expect tab.texts(css("#memo p"))
    == ["Stop 5 is Bells under blue, and stop 6 is Clocks under blue."]
  expect rule_in_book(tab, "Bb") == "Bells under blue: blank"
  tab.click("Write it in")
  expect rule_in_book(tab, "Bb") == "Bells under blue: to Clocks under blue"
  expect tab.count(css("#memo")) == 0
}

test "a hint that takes some thought says so, and is counted once" {
  tab = open_tab("/")
  write_rules(tab, solution_without("Ib"))
  tab.click("Hint")
  expect tab.has_text(css("#slip-4 #memo"), "Think about the step from stop 3 to stop 4.")
  tab.click("Hint")
  tab.click("Hint")
  expect tab.texts(css("#memo p"))
    == ["Stop 3 is Ink under blue, and stop 4 can only be Hats under red."]
  tab.click("Write it in")
  expect tab.is_visible("Solved with 1 hint.")
}

test "a wrong rule is pointed out, even if no slip disputes it yet" {
  tab = open_tab("/")
  write_rules(tab, "Hr>Gb")
  tab.click("Hint")
  expect tab.texts(css("#memo p")) == ["Your rule for Hats under red isn't right."]
  tab.click("Erase it")
  expect rule_in_book(tab, "Hr") == "Hats under red: blank"
}

test "a wrong rule is named by its own seal, and opened" {
  (rule, seal) = each(("Ay>Br", "gold"), ("Ag>Br", "green"))
  tab = open_tab("/?case=secretary-1")
  write_rules(tab, rule)
  tab.click("Close the rule")
  tab.click("Hint")
  expect tab.texts(css("#memo p")) == ["Your rule for Anchors under {seal} isn't right."]
  expect tab.is_visible("When Anchors gets a {seal} seal…")
}

test "a hint goes when it's dismissed, or when the book changes" {
  tab = open_tab("/")
  tab.click("Hint")
  tab.click("Dismiss the hint")
  expect tab.count(css("#memo")) == 0
  tab.click("Hint")
  expect tab.is_visible("Tell me")
  write_rules(tab, "Gr>H.")
  expect tab.count(css("#memo")) == 0
}

test "a wrong note is pointed out on its slip and opened, and its stop's notes can be erased" {
  tab = open_tab("/")
  take_notes(tab, "4.3=Ir 4.5=EF 1.5=A")
  tab.click("Hint")
  expect tab.texts(css("#slip-4 #memo p"))
    == ["Your notes on stop 3 leave out what really happened."]
  expect tab.texts(css(".editor h3")) == ["Slip 4, stop 3"]
  tab.click("Erase them")
  expect tab.count(css("#memo")) == 0
  expect ["4.3", "4.5", "1.5"].map(word => chosen_at(tab, word)) == ["", "Etiquette Fog", "Anchors"]
  tab.click("Undo")
  expect chosen_at(tab, "4.3") == "Ink Red" and tab.count(css("#memo")) == 0
}

test "a memo about a note stays for as long as that note is wrong" {
  tab = open_tab("/")
  take_notes(tab, "4.3=A")
  tab.click("Hint")
  take_notes(tab, "1.5=B 4.3=Bb")
  expect tab.count(css("#slip-4 #memo")) == 1
  tab.click("Shortlist Ink")
  expect tab.count(css("#memo")) == 0
}

test "taking notes, right or wrong, leaves any other memo as it is" {
  tab = open_tab("/")
  write_rules(tab, each("Ar>Db", "Br>Ab Bb>Cb Ar>Bb Gr>Hb Gb>Dr Dr>Eb Eb>Fr Hb>Ib Fb>Ib Ir>Fb"))
  for _ in 0..2 { tab.click("Hint") }
  memo = tab.texts(css("#memo p"))
  take_notes(tab, "1.5=Ab 5.3=Db 4.4=r 4.5=A")
  tab.click("Undo")
  expect memo.size == 1 and tab.texts(css("#memo p")) == memo
}

test "a hint tells what's on the slip apart from what has to be worked out" {
  tab = open_tab("/")
  write_rules(tab, solution)
  tab.click(cell("Fb"))
  tab.click("Reseal in blue")
  tab.click("Hint")
  tab.click("Tell me")
  expect tab.texts(css("#slip-3 #memo p"))
    == ["Stop 3 is Fog under blue, and stop 4 can only be Ink under blue."]
}

test "a memo names the office or the seal that it means, and says whether that's known already" {
  for (fact, known, words) in [
    (".r", "..", "can only be sealed in red"),
    (".b", "F.", "can only be sealed in blue"),
    (".y", ".y", "is sealed in gold"),
    (".g", "Hg", "is sealed in green"),
    ("G.", ".y", "can only be at Gardens"),
    ("H.", "Hg", "is at Hats"),
    ("Iy", "I.", "can only be Ink under gold"),
    ("Dg", ".g", "can only be Delays under green"),
    ("Eg", "Eg", "is Etiquette under green"),
  ] {
    expect state_fact(mark(fact), mark(known)) == words
  }
}

// Every true thing that a memo could say about a stop. `label` is how the slip shows it.
fn true_statements(stop: Stop, label: Str) -> List<Text> {
  (office, seal) = (stop.office.title, stop.seal.name)
  (shows_office, shows_seal) = (label.contains(": {office} "), label.contains(" under {seal}"))
  [
    (shows_office and shows_seal, "{office} under {seal}"),
    (shows_office, "at {office}"),
    (shows_seal, "sealed in {seal}"),
  ].map(((is_shown, fact)) => if is_shown { "is {fact}" } else { "can only be {fact}" })
}

// Asks for a hint, and checks its words against the real journey of the letter that it's stuck to.
fn take_true_hint(tab: BrowserTab, puzzle: Puzzle) {
  tab.click("Hint")
  [number] = List
      .filled_by(puzzle.slips.size, index => index + 1)
      .filter(number => tab.count(css("#slip-{number} #memo")) == 1)
    else panic("there's no memo")
  journey = send(puzzle.solution, puzzle.slips[number - 1].letter)
  labels = stops_on_slip(tab, number)
  ringed = tab.texts(css("#slip-{number} .hinted .position")).filter_map(text => text.to_int())
  [low, high] = ringed else panic("a step has two stops")
  closes_loop = tab.has_text(css("#memo"), "step from stop {high} to stop {low}")
  (from, to) = if closes_loop { (high, low) } else { (low, high) }
  expect tab.has_text(css("#memo"), "step from stop {from} to stop {to}")
  expect journey.stop_after(from) == journey.stops[to - 1]

  tab.click("Tell me")
  origin = true_statements(journey.stops[from - 1], labels[from - 1])[0]
  sentences = true_statements(journey.stops[to - 1], labels[to - 1])
    .map(target => "Stop {from} {origin}, and stop {to} {target}.")
  expect sentences.has(tab.texts(css("#memo p")).join(""))
  tab.click("Write it in")
}

test "every memo is true, from the first hint to the closed case" {
  set_time_limit(2m)
  grade = each(Grade.junior, Grade.senior, Grade.registrar, Grade.secretary)
  puzzle = set_puzzle(Docket { grade, number: 2 })
  tab = open_tab("/?case={grade.name}-2")
  var taken = 0
  while not tab.is_visible("Case closed") {
    expect taken < 2 * puzzle.printed.unfinished().size
    take_true_hint(tab, puzzle)
    taken += 1
  }

  expect tab.is_visible("Solved with {taken} hints.")
}

// Every memo on the page, with the number of the slip that it's stuck to.
fn memos(tab: BrowserTab) -> List<(Int, Text)> {
  var found = List<(Int, Text)>()
  for number in 1..=tab.count(css(".slip")) {
    for words in tab.texts(css("#slip-{number} #memo p")) { found.push((number, words)) }
  }

  expect found.size == tab.count(css("#memo"))
  found
}

fn plain_step(from: Int) -> Text {
  "The step from stop {from} to stop {from + 1} shows something that your book doesn't say yet."
}

fn harder_step(from: Int) -> Text {
  "Think about the step from stop {from} to stop {from + 1}. "
    + "What would fit the rest of this slip, the map and your rules?"
}

const nothing_new: Text = "Hint can't find anything new on this slip yet."

test "a slip's hint replaces another's memo, then tells more, and can be written in" {
  tab = open_tab("/")
  tab.click("Hint")
  expect memos(tab) == [(5, plain_step(5))]
  tab.click("Hint for slip 4")
  expect memos(tab) == [(4, plain_step(1))]
  expect tab.texts(css("#slip-4 .hinted .position")) == ["1", "2"]
    and tab.count(css(".hinted")) == 2
  tab.click("Hint for slip 4")
  expect memos(tab) == [(4, "Stop 1 is Gardens under red, and stop 2 is Hats under blue.")]
  expect tab.texts(css("#written")) == ["0 of 14 rules written"]
  tab.click("Write it in")
  expect memos(tab).is_empty() and tab.texts(css("#written")) == ["1 of 14 rules written"]
  expect rule_in_book(tab, "Gr") == "Gardens under red: to Hats under blue"
}

test "another slip's memo starts from the beginning" {
  tab = open_tab("/")
  write_rules(tab, "Gr>Hb")
  tab.click("Hint for slip 4")
  expect memos(tab) == [(4, harder_step(4))]
  tab.click("Tell me")
  expect memos(tab) == [(4, "Stop 4 can only be Hats under red, and stop 5 is sealed in red.")]
  tab.click("Hint for slip 3")
  expect memos(tab) == [(3, plain_step(2))]
}

test "Hint tells more about a slip's memo, and a slip's button about Hint's" {
  tab = open_tab("/")
  take_notes(tab, "1.2=B")
  tab.click("Hint for slip 1")
  expect memos(tab) == [(1, harder_step(1))]
  tab.click("Hint")
  expect memos(tab)
    == [(1, "Stop 1 is Anchors under red, and stop 2 can only be Bells under blue.")]
  expect chosen_at(tab, "1.2") == "Bells"

  for label in ["Dismiss the hint", "Hint", "Hint for slip 5"] { tab.click(label) }
  expect memos(tab) == [(5, "Stop 5 is Bells under blue, and stop 6 is Clocks under blue.")]
  expect tab.is_visible("When Bells gets a blue seal…")
}

test "a slip with no step says so, until Hint looks elsewhere" {
  tab = open_tab("/")
  write_rules(tab, "Gb>D. Eb>Fr")
  for _ in 0..2 {
    tab.click("Hint for slip 2")
    expect memos(tab) == [(2, nothing_new)] and tab.count(css(".hinted")) == 0
  }

  match each(0..3) {
    0 => tab.click("Look elsewhere")
    1 => tab.click("Hint")
    else => tab.press("?")
  }

  expect memos(tab) == [(5, plain_step(5))]
  write_rules(tab, "Gb>.r {solution_without("Gb Eb")}")
  expect tab.is_visible("Solved with 1 hint.")
}

test "a slip's memo outlasts notes, and goes when it's dismissed or the book or the case changes" {
  (number, words) = each((2, nothing_new), (4, plain_step(1)))
  tab = open_tab("/")
  write_rules(tab, "Gb>D. Eb>Fr")
  tab.click("Hint for slip {number}")
  take_notes(tab, "2.2=b 4.3=I")
  expect memos(tab) == [(number, words)]
  match each(0..4) {
    0 => tab.click("Dismiss the hint")
    1 => write_rules(tab, "Ar>B.")
    2 => write_rules(open_tab("/"), "Ar>B.")
    else => {
      tab.click(css("#docket"))
      tab.click(css(".folder:nth-child(2)"))
    }
  }

  wait(1s)
  expect memos(tab).is_empty()
}

test "a slip's button points out a wrong rule first, and then a wrong note, wherever they are" {
  tab = open_tab("/")
  write_rules(tab, "Br>E.")
  take_notes(tab, "4.3=A")
  for _ in 0..2 {
    tab.click("Hint for slip 1")
    expect tab.texts(css("#memo p")) == ["Your rule for Bells under red isn't right."]
  }

  tab.click("Erase it")
  for number in [1, 4, 4] {
    tab.click("Hint for slip {number}")
    expect memos(tab) == [(4, "Your notes on stop 3 leave out what really happened.")]
  }

  expect chosen_at(tab, "4.3") == "Anchors"
  for label in ["Erase them", "Hint for slip 1"] { tab.click(label) }
  expect memos(tab) == [(1, harder_step(1))]
}
