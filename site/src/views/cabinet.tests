import test_tabs { css, open_tab }
import ../playing { solution, write_rules }

with test_tabs

test "the cabinet opens any case of any grade" {
  tab = open_tab("/")
  tab.click("Junior Clerk, case 1")
  tab.click("Registrar")
  expect tab.count(css(".folder")) == 250
  expect tab.has_text(css(".summary"), "3 seals and 7 slips.")
  tab.click("Case 12")
  expect tab.address() == "/?case=registrar-12" and tab.count(css(".folder")) == 0
  expect tab.count(css(".slip")) == 7 and tab.count(css(".rule")) == 27
}

test "the cabinet shows which cases are begun, and which are closed" {
  tab = open_tab("/?case=junior-3")
  write_rules(tab, "Ar>B.")
  tab.visit("/?case=junior-1")
  write_rules(tab, solution)
  tab.click("Undo")
  tab.click("Junior Clerk, case 1")
  expect tab.texts(css("#closed")) == ["1 of 250 closed"]
  expect tab.texts(css(".folder.closed")) == ["1"] and tab.texts(css(".folder.begun")) == ["3"]
  tab.click("Senior Clerk")
  expect tab.texts(css("#closed")) == ["0 of 250 closed"]
}

test "a test letter's seal doesn't carry over to a case that lacks it" {
  tab = open_tab("/?case=secretary-1")
  tab.type("Seal", "Green")
  tab.click("Send a test letter")
  tab.click("Permanent Secretary, case 1")
  tab.click("Junior Clerk")
  tab.click("Case 1")
  tab.click("Send a test letter")
  expect tab.count(css(".envelope .wax-red")) == 1
}
