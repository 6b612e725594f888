import test_tabs { css, open_tab }
import ../playing { cell, rule_in_book, write_rules }

with test_tabs

test "the book starts blank, apart from its printed rules" {
  tab = open_tab("/")
  expect tab.texts(css("thead th")) == ["Ministry", "Red", "Blue"]
  expect tab.count(css(".rule")) == 18
  expect tab.texts(css(".rule.printed")) == ["↓Fog", "←Bells", "→Fog", "↓Ink"]
  expect rule_in_book(tab, "Cb") == "Clocks under blue: to Bells under red, printed"
  expect tab.count(css("#rule-clocks-blue .wax-red")) == 1
  expect rule_in_book(tab, "Ar") == "Anchors under red: blank"
  expect tab.texts(css("#written")) == ["0 of 14 rules written"]
}

test "a screen reader tells printed rules from the player's" {
  tab = open_tab("/")
  write_rules(tab, "Ar>Bb Bb>Cb Br>Ab")
  expect rule_in_book(tab, "Cr") == "Clocks under red: to Fog under red, printed"
  expect rule_in_book(tab, "Ar") == "Anchors under red: to Bells under blue"
  expect rule_in_book(tab, "Ab") == "Anchors under blue: blank"
}

test "a rule offers only the neighbors, and counts once both halves are written" {
  tab = open_tab("/")
  tab.click(cell("Hb"))
  expect tab.texts(css(".choices button")) == ["↑ Etiquette", "← Gardens", "→ Ink", "Red", "Blue"]
  tab.click("Send to Ink")
  expect rule_in_book(tab, "Hb") == "Hats under blue: to Ink under some seal"
  expect tab.texts(css("#written")) == ["0 of 14 rules written"]
  tab.click("Reseal in red")
  expect rule_in_book(tab, "Hb") == "Hats under blue: to Ink under red"
  expect tab.texts(css("#written")) == ["1 of 14 rules written"]
}

test "a choice can be changed, taken back, or erased" {
  tab = open_tab("/")
  write_rules(tab, "Ar>Bb Ar>D.")
  expect rule_in_book(tab, "Ar") == "Anchors under red: to Delays under blue"
  tab.click("Send to Delays")
  expect rule_in_book(tab, "Ar") == "Anchors under red: to somewhere under blue"
  tab.click("Erase")
  expect rule_in_book(tab, "Ar") == "Anchors under red: blank" and tab.is_disabled("Erase")
  tab.click("Close the rule")
  expect tab.count(css(".editor")) == 0
}

test "a printed rule can be read, but not changed" {
  tab = open_tab("/")
  tab.click(cell("Cr"))
  expect tab.is_visible("Printed") and not tab.is_visible("Erase")
  expect tab.is_disabled("Send to Bells") and tab.is_disabled("Reseal in blue")
}

test "a book with three seals names offices by their initials" {
  tab = open_tab("/?case=senior-1")
  expect tab.texts(css("thead th")) == ["Ministry", "Red", "Blue", "Gold"]
  expect tab.texts(css(".rule.printed")) == ["→B", "↑A", "↑B", "→H", "→I"]
}

test "the open rule shows what has been chosen" {
  tab = open_tab("/")
  write_rules(tab, "Hb>Ir")
  expect tab.texts(css(".choices [aria-pressed=true]")) == ["→ Ink", "Red"]
  expect tab.texts(css(".rule[aria-pressed=true]")) == ["→Ink"]
}
