import test_tabs { BrowserTab, css, open_tab }
import ../looking { window }
import ../playing { solution, write_rules }

with test_tabs

test "the cabinet opens any case of any grade" {
  tab = open_tab("/")
  tab.click("Junior Clerk, case 1")
  tab.click("Registrar")
  expect tab.count(css(".folder")) == 250
  expect tab.has_text(css(".summary"), "3 seals and 7 slips.")
  tab.click("Case 12")
  expect tab.address() == "/?case=registrar-12" and tab.count(css(".folder")) == 0
  expect tab.count(css(".slip")) == 7 and tab.count(css(".rule")) == 27
}

test "the cabinet shows which cases are begun, and which are closed" {
  tab = open_tab("/?case=junior-3")
  write_rules(tab, "Ar>B.")
  tab.visit("/?case=junior-1")
  write_rules(tab, solution)
  tab.click("Undo")
  tab.click("Junior Clerk, case 1")
  expect tab.texts(css("#closed")) == ["1 of 250 closed"]
  expect tab.texts(css(".folder.closed")) == ["1"] and tab.texts(css(".folder.begun")) == ["3"]
  tab.click("Senior Clerk")
  expect tab.texts(css("#closed")) == ["0 of 250 closed"]
}

fn first_folder(tab: BrowserTab) -> Text {
  tab.click(css("#docket"))
  label = tab.name_of(css(".folder:first-child"))
  tab.click("Close the cabinet")
  label
}

test "a hint doesn't begin a case, and Start over leaves it not begun, with that hint still counted" {
  tab = window(1280, 800).open("junior-1")
  tab.click("Hint")
  expect first_folder(tab) == "Case 1"
  write_rules(tab, "Ar>B.")
  expect first_folder(tab) == "Case 1, begun"
  tab.click("Start over")
  expect tab.is_visible("Shred your rules for this case?")
  tab.click("Shred them")
  expect first_folder(tab) == "Case 1"
  write_rules(tab, solution)
  expect tab.is_visible("Solved with 1 hint.")
}

test "a test letter's seal doesn't carry over to a case that lacks it" {
  tab = open_tab("/?case=secretary-1")
  tab.type("Seal", "Green")
  tab.click("Send a test letter")
  tab.click("Permanent Secretary, case 1")
  tab.click("Junior Clerk")
  tab.click("Case 1")
  tab.click("Send a test letter")
  expect tab.count(css(".envelope .wax-red")) == 1
}
