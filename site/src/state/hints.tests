import test_tabs { BrowserTab, css, open_blank_tab, open_tab }
import ../playing { files_key, solution, stops_on_slip, take_notes, write_rules }

with test_tabs

fn take_hint(tab: BrowserTab) {
  tab.click("Hint")
  expect tab.count(css("#memo")) == 1
  tab.click("Dismiss the hint")
}

// Solves the first case from a blank book, and returns what the certificate says about hints.
fn finish(tab: BrowserTab) -> Text {
  if tab.is_enabled("Start over") {
    tab.click("Start over")
    tab.click("Shred them")
  }

  write_rules(tab, solution)
  tab.texts(css("#hints-taken")).join("")
}

test "the same hint is counted once, even after a reload or in another tab" {
  tab = open_tab("/")
  take_hint(tab)
  tab.click("Hint")
  tab.reload()
  take_hint(tab)
  take_hint(open_tab("/"))
  expect finish(tab) == "Solved with 1 hint."
}

test "a hint is counted once the rules have changed, and an uncounted one is given in full" {
  tab = open_tab("/")
  take_hint(tab)
  for label in ["Hint", "Tell me", "Write it in", "Hint"] { tab.click(label) }

  expect finish(tab) == "Solved with 2 hints."
}

test "it's the rules at the last counted hint that matter, however they were reached" {
  tab = open_tab("/")
  write_rules(tab, "Ar>Bb Dr>Eb")
  take_hint(tab)

  // These are the same rules, written in another order.
  write_rules(tab, "Ar>D. Ar>B.")
  take_hint(tab)
  tab.click("Undo")
  take_hint(tab)
  tab.click("Redo")
  take_hint(tab)
  expect finish(tab) == "Solved with 3 hints."
}

test "a closed case's count doesn't change, even after Undo or Start over" {
  tab = open_tab("/")
  expect finish(tab) == "Solved without a single hint."
  tab.click("Undo")
  take_hint(tab)
  tab.click("Redo")
  expect tab.is_visible("Solved without a single hint.")
  tab.click("Start over")
  tab.click("Shred them")
  take_hint(tab)
  expect finish(tab) == "Solved without a single hint."
}

test "a count from the first release stands, and grows only if the case was never closed" {
  (is_closed, total) = each((false, 4), (true, 3))
  tab = open_blank_tab()
  tab.store(
    :local,
    files_key,
    `{"files":{"junior-1":{"entries":[],"hints_taken":3,"is_closed":` + "{is_closed}" + `}}}`,
  )
  tab.visit("/")
  take_hint(tab)
  take_hint(tab)
  expect finish(tab) == "Solved with {total} hints."
}

test "an uncounted hint still saves what couldn't be saved before" {
  tab = open_tab("/")
  tab.set_storage_full(true)
  take_hint(tab)
  tab.set_storage_full(false)
  take_hint(tab)
  tab.reload()
  expect finish(tab) == "Solved with 1 hint."
}

test "a hint that couldn't be saved isn't counted again for another tab's asking" {
  (one, two) = (open_tab("/"), open_tab("/"))
  one.set_storage_full(true)
  take_hint(one)
  one.set_storage_full(false)
  take_hint(two)
  expect finish(one) == "Solved with 1 hint."
}

test "another tab's hint doesn't spoil a closing that couldn't be saved" {
  (one, two) = (open_tab("/"), open_tab("/"))
  one.set_storage_full(true)
  expect finish(one) == "Solved without a single hint."
  one.set_storage_full(false)
  take_hint(two)
  one.click("Undo")
  one.click("Redo")
  one.reload()
  expect one.is_visible("Solved without a single hint.")
}

test "wrong rules come before wrong notes, and each new hint about notes is counted" {
  tab = open_tab("/")
  take_notes(tab, "2.2=b")
  expect tab.count(css(".misfit")) == 0
  write_rules(tab, "Ar>Db")
  tab.click("Hint")
  expect tab.texts(css("#memo p")) == ["Your rule for Anchors under red isn't right."]
  for label in ["Erase it", "Hint"] { tab.click(label) }

  about_notes = "Your notes on stop 2 leave out what really happened."
  expect tab.texts(css("#slip-2 #memo p")) == [about_notes]
  tab.reload()
  tab.click("Hint")
  expect tab.texts(css("#slip-2 #memo p")) == [about_notes]
  for label in ["Erase them", "Hint"] { tab.click(label) }

  about_step = "The step from stop 5 to stop 6 shows something that your book doesn't say yet."
  expect tab.texts(css("#memo p")) == [about_step]
  take_notes(tab, "1.5=A")
  expect tab.texts(css("#memo p")) == [about_step]
  tab.click("Dismiss the hint")
  take_notes(tab, "1.3=r")
  tab.click("Hint")
  expect tab.texts(css("#slip-1 #memo p"))
    == ["Your notes on stop 3 leave out what really happened."]
  write_rules(tab, solution)
  expect tab.is_visible("Solved with 3 hints.")
}

test "asking about any number of slips is one hint, and it counts even if it finds nothing" {
  tab = open_tab("/")
  for label in ["Hint for slip 2", "Hint for slip 4"] { tab.click(label) }
  tab.reload()
  tab.click("Hint for slip 1")
  write_rules(tab, "Gb>D. Eb>Fr")
  tab.click("Hint for slip 2")
  expect tab.is_visible("Hint can't find anything new on this slip yet.")
  expect finish(tab) == "Solved with 2 hints."
}

// The note "1.5=A" is right, and "2.2=b" is wrong.
test "a slip's hint goes by the rules alone, unless it has to point out a wrong note" {
  (notes, total) = each(("1.5=A", "1 hint"), ("2.2=b", "2 hints"))
  tab = open_tab("/")
  tab.click("Hint for slip 1")
  take_notes(tab, notes)
  for label in ["Hint for slip 4", "Dismiss the hint", "Hint"] { tab.click(label) }

  expect finish(tab) == "Solved with {total}."
}

test "a slip's hint leaves a closed case's count alone" {
  tab = open_tab("/")
  expect finish(tab) == "Solved without a single hint."
  for label in ["Undo", "Hint for slip 4"] { tab.click(label) }
  expect tab.count(css("#slip-4 #memo")) == 1
  tab.click("Redo")
  expect tab.is_visible("Solved without a single hint.")
}

fn rules_and_notes(tab: BrowserTab) -> List<Text> {
  tab.texts(css(".rule")) + [1, 2, 3, 4, 5].flat_map(number => stops_on_slip(tab, number))
}

test "asking about a slip changes no rule and no note, right or wrong, and isn't a step of Undo" {
  (rules, notes) = each(("", "1.2=B 4.3=AI"), ("Hr>Gb", "1.2=B"), ("", "1.2=D"))
  tab = open_tab("/")
  take_notes(tab, notes)
  write_rules(tab, "{rules} Gb>D. Eb>Fr Fb>I.")
  tab.click("Undo")
  before = rules_and_notes(tab)
  for number in [1, 1, 1, 2, 2, 3, 3, 4, 4, 5, 5] { tab.click("Hint for slip {number}") }

  expect rules_and_notes(tab) == before and tab.is_enabled("Redo")
  tab.reload()
  expect rules_and_notes(tab) == before
}
