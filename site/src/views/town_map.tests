import test_tabs { css, open_tab }
import ../looking { window }
import ../playing { write_rules }

with test_tabs

test "the map has nine ministries, twelve tubes, and an arrow for each printed rule" {
  tab = open_tab("/")
  expect tab.count(css(".ministry .building")) == 9 and tab.count(css(".tube")) == 12
  expect tab.count(css("#map .arrow")) == 4
  expect tab.attribute(css("#ministry-fog"), "transform") == "translate(394 228)"

  // Clocks is at the top right. It sends red letters down, and blue ones left in red.
  expect tab.attribute(css("#arrow-clocks-red"), "transform")
    == "translate(394 62) rotate(90) translate(0 13)"
  expect tab.attribute(css("#arrow-clocks-blue"), "transform")
    == "translate(394 62) rotate(180) translate(0 13)"
  expect tab.count(css("#arrow-clocks-blue .tail.wax-blue")) == 1
  expect tab.count(css("#arrow-clocks-blue .head.wax-red")) == 1
}

test "a written rule gets an arrow, in a lane of its own" {
  tab = open_tab("/")
  write_rules(tab, "Gb>D. Gr>Db Eb>Fr Hr>.b")
  expect tab.count(css("#map .arrow")) == 7
  expect tab.attribute(css("#arrow-gardens-red"), "transform")
    == "translate(62 394) rotate(270) translate(0 13)"
  expect tab.attribute(css("#arrow-gardens-blue"), "transform")
    == "translate(62 394) rotate(270) translate(0 22)"
  expect tab.attribute(css("#arrow-etiquette-blue"), "transform")
    == "translate(228 228) rotate(0) translate(0 22)"
  expect tab.count(css("#arrow-gardens-blue .head.wax-unknown")) == 1
}

test "pressing a ministry goes through its rules, starting with a blank one" {
  tab = open_tab("/")
  tab.click(css("#ministry-fog"))
  expect tab.is_visible("When Fog gets a blue seal…")
  tab.click(css("#ministry-fog"))
  expect tab.is_visible("When Fog gets a red seal…")
}

test "Enter and Space go through a ministry's rules, printed or not, and it keeps the focus" {
  tab = window(1280, 800).open("secretary-7")
  tab.focus("Ministry of Anchors")
  for (key, seal) in [
    ("enter", "red"),
    ("space", "blue"),
    ("space", "gold"),
    ("space", "green"),
    ("space", "red"),
  ] {
    tab.press(key)
    expect tab.texts(css(".editor h3")) == ["When Anchors gets a {seal} seal…"]
    expect tab.is_visible("Printed") == (seal == "blue")
    expect tab.is_focused("Ministry of Anchors")
  }
}

test "gold and green rules get arrows in their own colors" {
  tab = open_tab("/?case=secretary-1")
  write_rules(tab, "Ar>Bb Ab>Br Ay>Bg Ag>By")
  expect tab.count(css("#arrow-anchors-gold .tail.wax-gold, #arrow-anchors-gold .head.wax-green"))
    == 2
  expect tab.count(css("#arrow-anchors-green .tail.wax-green, #arrow-anchors-green .head.wax-gold"))
    == 2
  expect tab.attribute(css("#arrow-anchors-green"), "transform")
    == "translate(62 62) rotate(0) translate(0 40)"
}
