import test_tabs { css, open_tab, wait }
import ../looking { window }
import ../playing { cell, files_key, rule_in_book, solution, solution_without, write_rules }
import ../rules/grade { Docket, Grade }
import ../rules/mark { Mark }
import ../rules/notation { spelled }
import ../rules/setter { set_puzzle }

with test_tabs

test "only the right book closes the case" {
  tab = open_tab("/")
  write_rules(tab, "{solution_without("Ib")} Ib>Hb")
  expect tab.texts(css("#written")) == ["14 of 14 rules written"]
  expect tab.texts(css("#explained")) == ["3 of 5 explained"]
  expect not tab.is_visible("Case closed")
  tab.click("Reseal in red")
  expect tab.texts(css("#explained")) == ["5 of 5 explained"]
  expect tab.is_visible("Case closed") and tab.is_focused(css("#certificate"))
  expect tab.is_visible("Solved without a single hint.") and tab.is_disabled("Hint")
  tab.reload()
  expect tab.is_visible("Case closed")
}

test "a case of each grade is closed by its last rule, and no sooner" {
  set_time_limit(2m)
  (grade, blanks, slips) = each(
    (Grade.junior, 14, 5),
    (Grade.senior, 22, 7),
    (Grade.registrar, 23, 7),
    (Grade.secretary, 31, 10),
  )

  puzzle = set_puzzle(Docket { grade, number: 250 })
  tab = open_tab("/?case={grade.name}-250")
  for written, stop in puzzle.printed.unfinished() {
    expect tab.texts(css("#written")) == ["{written} of {blanks} rules written"]
    expect not tab.is_visible("Case closed")
    write_rules(tab, "{spelled([Mark.of(stop)])}>{spelled([puzzle.solution.rule(stop)])}")
  }

  expect tab.is_visible("Case closed")
  tab.reload()
  expect tab.is_visible("Case closed")
  expect tab.texts(css("#written")) == ["{blanks} of {blanks} rules written"]
  expect tab.texts(css("#explained")) == ["{slips} of {slips} explained"]
  tab.click(css("#docket"))
  expect tab.texts(css(".folder.closed")) == ["250"]
}

test "the letters parade for a while, and then the town is quiet" {
  tab = open_tab("/")
  write_rules(tab, solution)
  wait(3s)
  expect tab.count(css(".parade .envelope")) == 5
  wait(10s)
  expect tab.count(css(".parade .envelope")) == 1
  wait(10s)
  expect tab.count(css(".envelope")) == 0
}

test "the next case starts with a clear desk" {
  tab = open_tab("/")
  write_rules(tab, solution)
  tab.click("Test the letter on slip 3")
  tab.click("Stop 1: Gardens under blue")
  expect tab.attribute("Try Senior Clerk", "href") == "?case=senior-1"
  tab.click("On to case 2")
  expect tab.texts(css("#docket")) == ["Junior Clerk, case 2"]
  expect tab.texts(css("#written")) == ["0 of 14 rules written"]
  expect tab.count(css(".envelope, .editor, #trail, #certificate")) == 0
  tab.back()
  expect tab.is_visible("Case closed")
  expect rule_in_book(tab, "Ib") == "Ink under blue: to Hats under red"
}

test "the certificate leads to the first case that isn't closed, in this grade and the next" {
  (link, code) = each(("On to case 3", "junior-3"), ("Try Senior Clerk", "senior-2"))
  tab = window(1280, 800).open("junior-1")
  saved = `{"files":{"junior-2":{"is_closed":true},"senior-1":{"is_closed":true}}}`
  tab.store(:local, files_key, saved)
  tab.reload()
  write_rules(tab, solution)
  tab.click(link)
  expect tab.address() == "/?case={code}"
}

test "Undo takes the certificate away, and Redo brings it back in place of the open rule" {
  tab = window(1280, 800).open("junior-1")
  write_rules(tab, solution)
  tab.click("Undo")
  expect tab.count(css("#certificate")) == 0
  expect tab.texts(css("#written")) == ["13 of 14 rules written"]
  tab.click(cell("Ar"))
  expect tab.is_visible("When Anchors gets a red seal…")
  tab.click("Redo")
  expect tab.count(css(".editor")) == 0
  expect tab.is_visible("Case closed") and tab.is_focused(css("#certificate"))
}
