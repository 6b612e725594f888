import random
import test_tabs { BrowserTab, css, open_tab, wait }
import ../playing { stops_on_slip, write_rules }
import ../rules/grade { Docket, Grade }
import ../rules/mark { Mark }
import ../rules/notation { spelled }
import ../rules/setter { set_puzzle }
import ../rules/town { Office, Seal }

with test_tabs

test "each slip says what became of its letter" {
  tab = open_tab("/")
  expect tab.texts(css(".slip h3")) == [
    "No. 1 Delivered to Delays",
    "No. 2 Delivered to Ink",
    "No. 3 Never reached Clocks!",
    "No. 4 Delivered to Fog",
    "No. 5 Delivered to Clocks",
  ]
  expect tab.texts(css(".loop")) == ["back to stop 1, forever"]
  expect tab.texts(css("#explained")) == ["0 of 5 explained"]
}

test "a slip shows its gaps, with what the printed rules add in pencil" {
  tab = open_tab("/")
  expect stops_on_slip(tab, 3) == [
    "Stop 1: Fog under red",
    "Stop 2: Ink under red, ministry and seal in pencil",
    "Stop 3: Fog under blue",
    "Stop 4: missing",
    "Stop 5: somewhere under red",
    "Stop 6: missing",
  ]
  expect tab.texts(css("#slip-3 .initial")) == ["F", "I", "F", "?", "?", "?"]
  expect tab.texts(css("#slip-3 .penciled:not(.unknown)")) == ["I"]
  expect tab.count(css("#slip-3 .wax-red")) == 3 and tab.count(css("#slip-3 .inferred")) == 1
}

test "a stop's label says which of its known halves are in pencil" {
  tab = open_tab("/")
  write_rules(tab, "Ar>Bb Bb>Cb Br>A.")
  expect stops_on_slip(tab, 1) == [
    "Stop 1: Anchors under red",
    "Stop 2: Bells under blue, ministry in pencil",
    "Stop 3: Clocks under blue, seal in pencil",
    "Stop 4: Bells under red",
    "Stop 5: Anchors under some seal, ministry in pencil",
    "Stop 6: Delays under blue",
  ]
  tab.click("Reseal in blue")
  expect stops_on_slip(tab, 1)[4] == "Stop 5: Anchors under blue, ministry and seal in pencil"

  // A test letter's stops are all in ink, though it goes by the same rules.
  tab.click("Test the letter on slip 1")
  wait(2s)
  expect tab.attribute(css("#trail .postmark:nth-child(2)"), "aria-label")
    == "Stop 2: Bells under blue"
}

// The rules are drawn at random, so most are wrong, and many are only half written.
test "what a screen reader calls pencil is exactly what's drawn in pencil" {
  set_time_limit(2m)
  grade = each(Grade.junior, Grade.senior, Grade.registrar, Grade.secretary)
  puzzle = set_puzzle(Docket { grade, number: 7 })
  tab = open_tab("/?case={grade.name}-7")
  var rng = random.new(Int(grade)), notes_heard = Set<Text>()
  for from in puzzle.printed.unfinished() {
    neighbors = Office.all.filter(office => from.office.is_beside(office))
    rule = Mark {
      office: neighbors.get(rng.below(neighbors.size + 1)),
      seal: puzzle.printed.seals().get(rng.below(grade.seal_count + 1)),
    }

    write_rules(tab, "{spelled([Mark.of(from)])}>{spelled([rule])}")
  }

  for index in 0..puzzle.slips.size {
    for position, label in stops_on_slip(tab, index + 1) {
      place = "#slip-{index + 1} .stop:nth-child({position + 1})"
      halves = [("ministry", ".penciled:not(.unknown)"), ("seal", ".inferred")]
        .filter(((_, selector)) => tab.count(css("{place} {selector}")) == 1)
        .map(((half, _)) => half)
      note = label.cut(',').1 else ""
      expect note == if halves.is_empty() { "" } else { " {halves.join(" and ")} in pencil" }
      notes_heard.add(note)
    }
  }

  expect notes_heard.size > 2
}

test "a slip is stamped when the book explains it, or disputes it" {
  tab = open_tab("/")
  write_rules(tab, "Gb>Dr Dr>Eb Eb>Fr")
  expect tab.texts(css("#slip-2 .rubber-stamp")) == ["Explained"]
  expect tab.texts(css("#explained")) == ["1 of 5 explained"]
  tab.click("Reseal in blue")
  expect tab.texts(css("#slip-2 .rubber-stamp")) == ["Disputed"]
  expect tab.texts(css(".clash"))
    == ["Your book sends it on from Etiquette under blue in a way that doesn't fit stop 4."]
  expect tab.texts(css("#explained")) == ["0 of 5 explained"]
}

test "a dispute says when a letter would arrive early, or circle" {
  tab = open_tab("/")
  write_rules(tab, "Fb>C.")
  expect tab.texts(css("#slip-3 .clash")) == ["Your book has it delivered to Clocks at stop 4."]
  write_rules(tab, "Hb>Gr")
  expect tab.texts(css("#slip-4 .clash"))
    == ["Your book has stop 3 repeat stop 1, so it would circle from there."]
}

// No tube runs from Anchors to Fog, so this letter's second stop can't be Fog. It would only get
// there from the end of its loop. The rule for Fog under red is printed.
test "a dispute that comes of the rule that closes a loop names that rule" {
  tab = open_tab("/?case=junior-133")
  write_rules(tab, "Er>Fr")
  expect stops_on_slip(tab, 4)[..2]
    == ["Stop 1: Anchors under red", "Stop 2: Fog under red, ministry and seal in pencil"]
  expect tab.texts(css("#slip-4 .clash")) == [
    "Your book sends it round again from Etiquette under red, and then sends it on from Fog under red in a way that doesn't fit stop 3.",
  ]
}

test "a whole stop opens its rule, and lights up wherever else it appears" {
  tab = open_tab("/")
  tab.click(css("#slip-1 .stop:nth-child(2) .postmark"))
  expect tab.texts(css(".editor h3")) == ["Slip 1, stop 2"]
  tab.click("Stop 1: Anchors under red")
  expect tab.is_visible("When Anchors gets a red seal…")
  expect tab.count(css(".postmark.selected")) == 2 and tab.count(css("#slip-5 .selected")) == 1
}

test "a complaint's arrow runs from its last stop back to the one that it names" {
  tab = open_tab("/?case=senior-1")
  expect tab.texts(css("#slip-3 .loop")) == ["back to stop 4, forever"]
  arrow = tab.bounding_box(css("#slip-3 .loop"))
  fourth = tab.bounding_box(css("#slip-3 .stop:nth-child(4)"))
  last = tab.bounding_box(css("#slip-3 .stop:nth-child(7)"))
  expect fourth.x < arrow.x < fourth.x + fourth.width
  expect last.x < arrow.x + arrow.width < last.x + last.width
}

// Reads a stop from its initial and its wax, leaving out what's in pencil.
fn mark_in_ink(tab: BrowserTab, place: Str) -> Mark {
  initials = tab.texts(css("{place} .initial:not(.penciled)"))
  Mark {
    office: Office.all.first_where(office => initials == [office.initial]),
    seal: Seal.all.first_where(
      seal => tab.count(css("{place} .wax-{seal.name}:not(.inferred)")) == 1
    ),
  }
}

// The proof of one solution is about the puzzle, so the player has to be shown all of it. This also
// compares the page's JavaScript with the native code that the cases are pinned in.
test "a case of each grade is drawn just as it was certified" {
  grade = each(Grade.junior, Grade.senior, Grade.registrar, Grade.secretary)
  puzzle = set_puzzle(Docket { grade, number: 125 })
  tab = open_tab("/?case={grade.name}-125")
  expect tab.count(css(".slip")) == puzzle.slips.size
  for index, slip in puzzle.slips {
    card = "#slip-{index + 1}"
    drawn = List.filled_by(
      tab.count(css("{card} .stop")),
      position => mark_in_ink(tab, "{card} .stop:nth-child({position + 1})"),
    )
    expect spelled(drawn) == spelled(slip.marks)
    if slip.fate is :circling(back_to) {
      expect tab.texts(css("{card} h3"))
        == ["No. {index + 1} Never reached {slip.letter.to.title}!"]
      expect tab.texts(css("{card} .loop")) == ["back to stop {back_to + 1}, forever"]
    } else {
      expect tab.texts(css("{card} h3")) == ["No. {index + 1} Delivered to {slip.letter.to.title}"]
      expect tab.count(css("{card} .loop")) == 0
    }
  }

  expect tab.count(css(".rule.printed")) == grade.printed_rules
  for stop in puzzle.printed.stops() {
    to = puzzle.printed.next(stop) else continue
    place = "#rule-{stop.office.name}-{stop.seal.name}.printed"
    expect tab.attribute(css(place), "aria-label") == "{stop.text()}: to {to.text()}, printed"
    name = if grade is :junior { to.office.title } else { to.office.initial }
    expect tab.has_text(css(place), name) and tab.count(css("{place} .wax-{to.seal.name}")) == 1
  }
}

test "only a slip with no stamp has a hint button" {
  tab = open_tab("/")
  write_rules(tab, "Gb>Dr Dr>Eb Eb>Fr")
  expect tab.texts(css("#slip-2 .rubber-stamp")) == ["Explained"]
  expect slips_with_hint_buttons(tab) == [1, 3, 4, 5]
  tab.click("Erase")
  expect slips_with_hint_buttons(tab) == [1, 2, 3, 4, 5]
  write_rules(tab, "Gr>D.")
  expect tab.texts(css("#slip-4 .rubber-stamp")) == ["Disputed"]
  expect slips_with_hint_buttons(tab) == [1, 2, 3, 5]
}

fn slips_with_hint_buttons(tab: BrowserTab) -> List<Int> {
  [1, 2, 3, 4, 5].filter(number => tab.is_visible("Hint for slip {number}"))
}
