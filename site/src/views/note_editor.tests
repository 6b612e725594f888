import test_tabs { css, open_tab, wait }
import ../playing { cell, chosen_at, open_stop, postmark, rule_in_book, take_notes, write_rules }

with test_tabs

test "choosing adds to a stop's shortlists, and choosing again takes off" {
  tab = open_tab("/")
  take_notes(tab, "1.5=E 1.5=A 1.5=b 1.5=r")
  expect chosen_at(tab, "1.5") == "Anchors Etiquette Red Blue"
  tab.click("Shortlist Etiquette")
  expect chosen_at(tab, "1.5") == "Anchors Red Blue" and chosen_at(tab, "4.5") == ""
  expect tab.texts(css("#written")) == ["0 of 14 rules written"]
}

test "only a half that wasn't recorded has choices, and only of the case's seals" {
  tab = open_tab("/")
  open_stop(tab, "1.2")
  expect tab.count(css(".offices :enabled")) == 9 and tab.count(css(".seals :enabled")) == 0
  open_stop(tab, "1.3")
  expect tab.count(css(".offices :enabled")) == 0
  expect tab.texts(css(".seals :enabled")) == ["Red", "Blue"]
    and tab.count(css(".seals button")) == 2
  tab.click(postmark("1.1"))
  expect tab.is_visible("Close the rule") and not tab.is_visible("Notes on stop 1")
}

test "a stop or a rule is open, never both, and a whole stop's notes are reached from its rule" {
  tab = open_tab("/")
  tab.click(postmark("3.2"))
  expect tab.texts(css(".editor h3")) == ["When Ink gets a red seal…"]
  tab.click("Notes on stop 2")
  expect tab.texts(css(".editor h3")) == ["Slip 3, stop 2"] and tab.is_focused(postmark("3.2"))
  expect tab.count(css(".rule[aria-pressed=true]")) == 0
  expect tab.count(css(".postmark[aria-current]")) == 1
  tab.click(cell("Ir"))
  expect tab.texts(css(".editor h3")) == ["When Ink gets a red seal…"]
  expect tab.count(css(".postmark[aria-current]")) == 0 and not tab.is_visible("Notes on stop 2")
  open_stop(tab, "3.4")
  tab.click("Close the stop")
  expect tab.count(css(".editor")) == 0 and tab.is_focused(postmark("3.4"))
}

test "a stop's notes can be cleared, or a slip's, and each is one step of Undo" {
  tab = open_tab("/")
  open_stop(tab, "1.5")
  expect tab.is_disabled("Clear stop") and tab.is_disabled("Clear slip")
  take_notes(tab, "4.3=I 1.2=BD 1.3=rb 1.5=Ar")
  tab.click("Clear stop")
  expect tab.is_disabled("Clear stop") and chosen_at(tab, "1.2") == "Bells Delays"
  tab.click("Clear slip")
  expect ["1.2", "1.3", "1.5", "4.3"].map(word => chosen_at(tab, word)) == ["", "", "", "Ink"]
  tab.click("Undo")
  expect ["1.2", "1.3", "1.5"].map(word => chosen_at(tab, word)) == ["Bells Delays", "Red Blue", ""]
  tab.click("Undo")
  expect chosen_at(tab, "1.5") == "Anchors Red"
}

test "notes share Start over, Undo and saving with the rules, and belong to their case" {
  tab = open_tab("/")
  take_notes(tab, "1.5=A")
  tab.click("Start over")
  expect tab.is_visible("Shred your rules and notes for this case?")
  tab.click("Shred them")
  expect chosen_at(tab, "1.5") == "" and tab.is_disabled("Start over")
  tab.click("Undo")
  expect chosen_at(tab, "1.5") == "Anchors"

  write_rules(tab, "Ar>Bb")
  take_notes(tab, "4.3=I")
  tab.click("Undo")
  expect chosen_at(tab, "4.3") == ""
  expect rule_in_book(tab, "Ar") == "Anchors under red: to Bells under blue"
  tab.click("Undo")
  expect rule_in_book(tab, "Ar") == "Anchors under red: to Bells under some seal"
  expect chosen_at(tab, "1.5") == "Anchors"

  tab.reload()
  expect chosen_at(tab, "1.5") == "Anchors" and chosen_at(open_tab("/"), "1.5") == "Anchors"
  tab.click(css("#docket"))
  tab.click("Case 2")
  expect tab.count(css(".editor")) == 0 and tab.is_disabled("Start over")
}

test "a case that has only notes is begun" {
  tab = open_tab("/")
  take_notes(tab, "1.5=A")
  tab.click(css("#docket"))
  expect tab.texts(css(".folder.begun")) == ["1"]
}
