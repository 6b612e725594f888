import test_tabs { css, open_tab, wait }
import ../playing { rule_in_book, solution, write_rules }

with test_tabs

test "Undo and Redo go a half rule at a time" {
  tab = open_tab("/")
  expect tab.is_disabled("Undo") and tab.is_disabled("Redo") and tab.is_disabled("Start over")
  write_rules(tab, "Ar>Bb")
  tab.click("Undo")
  expect rule_in_book(tab, "Ar") == "Anchors under red: to Bells under some seal"
  tab.click("Undo")
  expect rule_in_book(tab, "Ar") == "Anchors under red: blank" and tab.is_disabled("Undo")
  tab.click("Redo")
  expect rule_in_book(tab, "Ar") == "Anchors under red: to Bells under some seal"
}

test "starting over asks first, and can be undone" {
  tab = open_tab("/")
  write_rules(tab, "Ar>Bb Dr>Eb")
  tab.click("Start over")
  tab.click("Cancel")
  expect tab.texts(css("#written")) == ["2 of 14 rules written"]
  tab.click("Start over")
  tab.click("Shred them")
  expect tab.texts(css("#written")) == ["0 of 14 rules written"]
  tab.click("Undo")
  expect tab.texts(css("#written")) == ["2 of 14 rules written"]
}

test "Undo doesn't reach into another case, or over another tab's work" {
  tab = open_tab("/")
  write_rules(tab, solution)
  tab.click("On to case 2")
  expect tab.is_disabled("Undo")
  write_rules(tab, "Ar>Bb")
  expect not tab.is_disabled("Undo")
  write_rules(open_tab("/?case=junior-2"), "Br>Cb")
  wait(1s)
  expect tab.is_disabled("Undo")
}

test "shredded rules can still be brought back after another tab has worked on another case" {
  tab = open_tab("/")
  write_rules(tab, "Ar>Bb Dr>Eb")
  tab.click("Start over")
  tab.click("Shred them")
  write_rules(open_tab("/?case=senior-1"), "Cr>Bb")
  wait(1s)
  expect tab.is_enabled("Undo")
  tab.click("Undo")
  expect tab.texts(css("#written")) == ["2 of 14 rules written"]
}

test "the help opens and closes, and keys don't write behind it" {
  tab = open_tab("/")
  write_rules(tab, "Ar>.b")
  tab.click("How to play")
  expect tab.texts(css("dialog .initial")) == ["A", "?", "C", "H"]
  expect tab.is_visible("Take notes.") and tab.texts(css("dialog .maybe-offices > *")) == ["A", "E"]
  expect tab.has_text(css("dialog"), "beside Test, for a hint about that slip")
  tab.press("d")
  tab.press("escape")
  expect tab.count(css("dialog .initial")) == 0
  expect rule_in_book(tab, "Ar") == "Anchors under red: to somewhere under blue"
}

test "going Back while the question is up doesn't shred the other case" {
  tab = open_tab("/")
  write_rules(tab, solution)
  tab.click("On to case 2")
  write_rules(tab, "Ar>Bb")
  tab.click("Start over")
  expect tab.is_visible("Shred them")
  tab.back()
  expect not tab.is_visible("Shred them")
  expect tab.texts(css("#written")) == ["14 of 14 rules written"]
}
