import test_tabs { css, open_tab }
import ../playing { all_but_one_rule, cell, rule_in_book, write_rules }

with test_tabs

test "a hint says where to look, then what's there, and can write it in" {
  tab = open_tab("/")
  tab.click("Hint")
  expect tab.texts(css("#slip-5 #memo p"))
    == ["The step from stop 5 to stop 6 shows something that your book doesn't say yet."]
  expect tab.texts(css(".hinted .position")) == ["5", "6"]
  tab.click("Tell me")
  expect tab.texts(css("#memo p"))
    == ["Stop 5 is Bells under blue, and stop 6 is Clocks under blue."]
  expect rule_in_book(tab, "Bb") == "Bells under blue: blank"
  tab.click("Write it in")
  expect rule_in_book(tab, "Bb") == "Bells under blue: to Clocks under blue"
  expect tab.count(css("#memo")) == 0
}

test "a hint that takes some thought says so, and is counted once" {
  tab = open_tab("/")
  write_rules(tab, all_but_one_rule)
  tab.click("Hint")
  expect tab.has_text(css("#slip-4 #memo"), "Think about the step from stop 3 to stop 4.")
  tab.click("Hint")
  tab.click("Hint")
  expect tab.texts(css("#memo p"))
    == ["Stop 3 is Ink under blue, and stop 4 can only be Hats under red."]
  tab.click("Write it in")
  expect tab.is_visible("Solved with 1 hint.")
}

test "a wrong rule is pointed out, even if no slip disputes it yet" {
  tab = open_tab("/")
  write_rules(tab, "Hr>Gb")
  tab.click("Hint")
  expect tab.texts(css("#memo p")) == ["Your rule for Hats under red isn't right."]
  tab.click("Erase it")
  expect rule_in_book(tab, "Hr") == "Hats under red: blank"
}

test "a hint goes when it's dismissed, or when the book changes" {
  tab = open_tab("/")
  tab.click("Hint")
  tab.click("Dismiss the hint")
  expect tab.count(css("#memo")) == 0
  tab.click("Hint")
  expect tab.is_visible("Tell me")
  write_rules(tab, "Gr>H.")
  expect tab.count(css("#memo")) == 0
}

test "a hint tells what's on the slip apart from what has to be worked out" {
  tab = open_tab("/")
  write_rules(tab, "{all_but_one_rule} Ib>Hr")
  tab.click(cell("Fb"))
  tab.click("Reseal in blue")
  tab.click("Hint")
  tab.click("Tell me")
  expect tab.texts(css("#slip-3 #memo p"))
    == ["Stop 3 is Fog under blue, and stop 4 can only be Ink under blue."]
}
