import test_tabs { BrowserTab, css, open_tab, wait }
import ../playing {
  cell, chosen_at, open_stop, postmark, solution_without, stops_on_slip, take_notes, write_rules,
}

with test_tabs

fn misfits(tab: BrowserTab) -> List<Text> { tab.texts(css(".misfit")) }

test "a longer shortlist shows on its stop, and a shortlist of one is supposed" {
  tab = open_tab("/")
  take_notes(tab, "1.5=E 1.5=A 1.5=b 1.5=r")
  expect stops_on_slip(tab, 1)[4]
    == "Stop 5: missing, maybe Anchors or Etiquette, maybe red or blue"
  expect tab.texts(css("#stop-1-5 .maybe-offices > *")) == ["A", "E"]
  expect tab.count(css("#stop-1-5 .maybe-seals :is(.wax-red, .wax-blue)")) == 2
  tab.click("Shortlist Etiquette")
  expect stops_on_slip(tab, 1)[4]
    == "Stop 5: Anchors under some seal, ministry supposed, maybe red or blue"
  expect tab.texts(css(".supposed")) == ["A"] and tab.count(css(".maybe-offices")) == 0
  expect tab.texts(css("#written")) == ["0 of 14 rules written"]
}

test "past four ministries a stop shows a count, and its label still has them all" {
  tab = open_tab("/")
  take_notes(tab, "1.5=ABCD")
  expect tab.texts(css(".maybe-offices > *")) == ["A", "B", "C", "D"]
  tab.click("Shortlist Ink")
  expect tab.texts(css(".maybe-offices")) == ["1 of 5"]
  expect stops_on_slip(tab, 1)[4]
    == "Stop 5: missing, maybe Anchors or Bells or Clocks or Delays or Ink"
}

test "a longer shortlist only shows while its half is unknown" {
  tab = open_tab("/")
  take_notes(tab, "1.5=AErb")
  write_rules(tab, "Br>A.")
  expect stops_on_slip(tab, 1)[4]
    == "Stop 5: Anchors under some seal, ministry in pencil, maybe red or blue"
  take_notes(tab, "3.6=FHrb 3.5=E")
  expect stops_on_slip(tab, 3)[5] == "Stop 6: Fog under red, ministry and seal supposed"
  expect tab.count(css(".maybe-offices")) == 0 and tab.count(css(".maybe-seals")) == 1
}

test "the rules carry on from a supposed stop, and it opens its rule" {
  tab = open_tab("/")
  take_notes(tab, "3.5=E")
  expect stops_on_slip(tab, 3)[5] == "Stop 6: Fog under red, ministry and seal supposed"
  expect tab.texts(css("#slip-3 .misfit")) == ["Your notes don't fit at stop 6."]
  expect tab.count(css("#slip-3 .rubber-stamp")) == 0
  expect tab.count(css("#stop-3-6 .supposed")) == 2
  expect tab.count(css("#stop-3-6 :is(.penciled, .inferred)")) == 0
  for label in ["Shortlist Etiquette", "Shortlist Hats"] { tab.click(label) }

  expect misfits(tab).is_empty() and stops_on_slip(tab, 3)[5] == "Stop 6: missing"
  tab.click("Close the stop")
  tab.click(postmark("3.5"))
  expect tab.is_visible("When Hats gets a red seal…")
  write_rules(tab, "Hr>Er")
  expect stops_on_slip(tab, 3)[5] == "Stop 6: Etiquette under red, ministry and seal supposed"
  write_rules(tab, "Fb>I.")
  take_notes(tab, "3.4=b")
  expect stops_on_slip(tab, 3)[3] == "Stop 4: Ink under blue, ministry in pencil, seal supposed"
  expect tab.count(css("#stop-3-4 .penciled")) == 1
    and tab.count(css("#stop-3-4 .supposed .wax")) == 1
}

test "a slip names the lowest stop where its notes don't fit" {
  tab = open_tab("/")
  take_notes(tab, "1.3=r")
  expect misfits(tab) == ["Your notes don't fit at stop 4."]
  take_notes(tab, "1.5=D")
  expect misfits(tab) == ["Your notes don't fit at stop 4."]
  open_stop(tab, "1.3")
  tab.click("Clear stop")
  expect misfits(tab) == ["Your notes don't fit at stop 5."]
  tab.click("Clear slip")
  expect misfits(tab).is_empty()
  tab.click("Undo")
  expect tab.texts(css("#slip-1 .misfit")) == ["Your notes don't fit at stop 5."]
}

test "an Explained slip shows no notes, and they come back if it loses that stamp" {
  tab = open_tab("/")
  take_notes(tab, "5.3=B")
  write_rules(tab, "Ab>Db")
  expect stops_on_slip(tab, 5)[2] == "Stop 3: Delays under blue, ministry and seal in pencil"
  expect misfits(tab) == ["Your notes don't fit at stop 3."]
  write_rules(tab, "Br>Ab Db>Ar Ar>Bb Bb>Cb")
  expect tab.texts(css("#slip-5 .rubber-stamp")) == ["Explained"] and misfits(tab).is_empty()
  tab.click(postmark("5.3"))
  expect not tab.is_visible("Notes on stop 3")
  tab.click("Hint")
  expect tab.has_text(css("#memo"), "step from stop")
  tab.click(cell("Bb"))
  tab.click("Erase")
  expect misfits(tab) == ["Your notes don't fit at stop 3."] and chosen_at(tab, "5.3") == "Bells"
}

test "a Disputed slip shows its notes, but gives only the book's reason" {
  tab = open_tab("/")
  take_notes(tab, "1.3=r")
  write_rules(tab, "Br>Er Ar>Dr")
  expect tab.texts(css("#slip-1 .rubber-stamp")) == ["Disputed"] and misfits(tab).is_empty()
  expect stops_on_slip(tab, 1)[2] == "Stop 3: Clocks under red, seal supposed"
}

// All that the book alone decides.
fn official_parts(tab: BrowserTab) -> List<List<Text>> {
  [
    ".rule", ".penciled:not(.unknown)", ".slip header", ".clash", "#trail .face", "#fate",
    "#certificate",
  ].map(selector => tab.texts(css(selector)))
}

test "notes change no rule, pencil mark, stamp or test letter, and don't close a case or keep it open" {
  // The notes fill every gap on the last slip to be explained, first rightly and then wrongly.
  notes = each("4.3=Ib 4.4=r 4.5=E", "4.3=Ar 4.4=b 4.5=F")
  tab = open_tab("/")
  write_rules(tab, solution_without("Ib"))
  tab.click("Test the letter on slip 4")
  wait(10s)
  before = official_parts(tab)
  take_notes(tab, notes)
  expect official_parts(tab) == before and tab.has_text(css("#fate"), "Held at Ink under blue.")
  write_rules(tab, "Ib>Hr")
  expect tab.is_visible("Case closed") and misfits(tab).is_empty()
}
