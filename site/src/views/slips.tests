import test_tabs { css, open_tab }
import ../playing { stops_on_slip, write_rules }

with test_tabs

test "each slip says what became of its letter" {
  tab = open_tab("/")
  expect tab.texts(css(".slip h3")) == [
    "No. 1 Delivered to Delays",
    "No. 2 Delivered to Ink",
    "No. 3 Never reached Clocks!",
    "No. 4 Delivered to Fog",
    "No. 5 Delivered to Clocks",
  ]
  expect tab.texts(css(".loop")) == ["back to stop 1, forever"]
  expect tab.texts(css("#explained")) == ["0 of 5 explained"]
}

test "a slip shows its gaps, with what the printed rules add in pencil" {
  tab = open_tab("/")
  expect stops_on_slip(tab, 3) == [
    "Stop 1: Fog under red",
    "Stop 2: Ink under red",
    "Stop 3: Fog under blue",
    "Stop 4: missing",
    "Stop 5: somewhere under red",
    "Stop 6: missing",
  ]
  expect tab.texts(css("#slip-3 .initial")) == ["F", "I", "F", "?", "?", "?"]
  expect tab.texts(css("#slip-3 .penciled:not(.unknown)")) == ["I"]
  expect tab.count(css("#slip-3 .wax-red")) == 3 and tab.count(css("#slip-3 .inferred")) == 1
}

test "a slip is stamped when the book explains it, or disputes it" {
  tab = open_tab("/")
  write_rules(tab, "Gb>Dr Dr>Eb Eb>Fr")
  expect tab.texts(css("#slip-2 .rubber-stamp")) == ["Explained"]
  expect tab.texts(css("#explained")) == ["1 of 5 explained"]
  tab.click("Reseal in blue")
  expect tab.texts(css("#slip-2 .rubber-stamp")) == ["Disputed"]
  expect tab.texts(css(".clash"))
    == ["Your book sends it on from Etiquette under blue in a way that doesn't fit stop 4."]
  expect tab.texts(css("#explained")) == ["0 of 5 explained"]
}

test "a dispute says when a letter would arrive early, or circle" {
  tab = open_tab("/")
  write_rules(tab, "Fb>C.")
  expect tab.texts(css("#slip-3 .clash")) == ["Your book has it delivered to Clocks at stop 4."]
  write_rules(tab, "Hb>Gr")
  expect tab.texts(css("#slip-4 .clash"))
    == ["Your book has stop 3 repeat stop 1, so it would circle from there."]
}

test "a whole stop opens its rule, and lights up wherever else it appears" {
  tab = open_tab("/")
  expect tab.is_disabled(css("#slip-1 .stop:nth-child(2) .postmark"))
  tab.click("Stop 1: Anchors under red")
  expect tab.is_visible("When Anchors gets a red seal…")
  expect tab.count(css(".postmark.selected")) == 2 and tab.count(css("#slip-5 .selected")) == 1
}

test "a complaint's arrow runs from its last stop back to the one that it names" {
  tab = open_tab("/?case=senior-1")
  expect tab.texts(css("#slip-3 .loop")) == ["back to stop 4, forever"]
  arrow = tab.bounding_box(css("#slip-3 .loop"))
  fourth = tab.bounding_box(css("#slip-3 .stop:nth-child(4)"))
  last = tab.bounding_box(css("#slip-3 .stop:nth-child(7)"))
  expect fourth.x < arrow.x < fourth.x + fourth.width
  expect last.x < arrow.x + arrow.width < last.x + last.width
}
