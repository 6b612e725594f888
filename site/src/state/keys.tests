import test_tabs { css, open_tab }
import ../playing { cell, postmark, rule_in_book, stops_on_slip, take_notes, write_rules }

with test_tabs

test "rules are written with initials and numbers, and the arrows move through the book" {
  tab = open_tab("/")
  tab.click(cell("Ar"))
  for key in ["b", "2", "right", "right", "down", "e", "3", "1"] { tab.press(key) }
  expect rule_in_book(tab, "Ar") == "Anchors under red: to Bells under blue"
  expect rule_in_book(tab, "Bb") == "Bells under blue: to Etiquette under red"
  expect tab.is_focused(cell("Bb"))
  tab.press("backspace")
  expect rule_in_book(tab, "Bb") == "Bells under blue: blank"
  tab.press("Control+z")
  expect rule_in_book(tab, "Bb") == "Bells under blue: to Etiquette under red"
  tab.press("escape")
  tab.press("a")
  expect rule_in_book(tab, "Bb") == "Bells under blue: to Etiquette under red"
}

test "each initial chooses its own ministry" {
  tab = open_tab("/")
  for (key, from, written) in [
    ("a", "Db", "Delays under blue: to Anchors"),
    ("b", "Eb", "Etiquette under blue: to Bells"),
    ("c", "Fb", "Fog under blue: to Clocks"),
    ("d", "Eb", "Etiquette under blue: to Delays"),
    ("e", "Hb", "Hats under blue: to Etiquette"),
    ("f", "Eb", "Etiquette under blue: to Fog"),
    ("g", "Hb", "Hats under blue: to Gardens"),
    ("h", "Eb", "Etiquette under blue: to Hats"),
    ("i", "Hb", "Hats under blue: to Ink"),
  ] {
    tab.click(cell(from))
    tab.press(key)
    expect rule_in_book(tab, from) == "{written} under some seal"
  }
}

test "each number chooses its own seal, if the case has that many" {
  (code, seals) = each(
    ("junior-1", "red blue blue blue"),
    ("senior-1", "red blue gold gold"),
    ("secretary-1", "red blue gold green"),
  )

  tab = open_tab("/?case={code}")
  tab.click(cell("Ir"))
  for index, seal in seals.words().list() {
    tab.press("{index + 1}")
    expect rule_in_book(tab, "Ir") == "Ink under red: to somewhere under {seal}"
  }
}

test "the arrows reach all four seals, and stop at the book's edges" {
  tab = open_tab("/?case=secretary-1")
  tab.click(cell("Hb"))
  for (key, reached) in [
    ("right", "Hy"),
    ("right", "Hg"),
    ("right", "Hg"),
    ("down", "Ig"),
    ("down", "Ig"),
    ("left", "Iy"),
    ("up", "Hy"),
  ] {
    tab.press(key)
    expect tab.is_focused(cell(reached)) and tab.attribute(cell(reached), "aria-pressed") == "true"
  }
}

test "keys can't name a distant office, or change a printed rule" {
  tab = open_tab("/")
  tab.click(cell("Ar"))
  tab.press("i")
  expect tab.is_visible("No tube runs from Anchors to Ink.")
  tab.click(cell("Cr"))
  for key in ["b", "2", "delete"] { tab.press(key) }
  expect rule_in_book(tab, "Cr") == "Clocks under red: to Fog under red, printed"
  expect tab.is_disabled("Undo")
}

test "keys that are pressed in the test letter's form don't write rules" {
  tab = open_tab("/")
  tab.click(cell("Ar"))
  tab.press_in("From", "b")
  tab.press_in("From", "down")
  expect rule_in_book(tab, "Ar") == "Anchors under red: blank"
  expect tab.is_visible("When Anchors gets a red seal…")
}

test "after a hint about a note, the arrows go on from its stop" {
  tab = open_tab("/")
  take_notes(tab, "4.3=A")
  tab.click(postmark("1.5"))
  for key in ["?", "right"] { tab.press(key) }
  expect tab.texts(css(".editor h3")) == ["Slip 4, stop 4"]
}

test "a question mark asks for a hint" {
  tab = open_tab("/")
  tab.press("?")
  expect tab.count(css("#memo")) == 1
}

test "at a stop, initials and numbers choose, Backspace clears and Escape closes" {
  tab = open_tab("/")
  tab.click(postmark("1.5"))
  for key in ["e", "i", "a", "i", "2", "3", "1"] { tab.press(key) }
  noted = "Stop 5: missing, maybe Anchors or Etiquette, maybe red or blue"
  expect stops_on_slip(tab, 1)[4] == noted
  tab.press("backspace")
  expect stops_on_slip(tab, 1)[4] == "Stop 5: missing"
  tab.press("Control+z")
  tab.focus("Shortlist Ink")
  for key in ["escape", "b", "backspace"] { tab.press(key) }
  expect stops_on_slip(tab, 1)[4] == noted
  expect tab.count(css(".editor")) == 0 and tab.is_focused(postmark("1.5"))
  expect tab.texts(css("#written")) == ["0 of 14 rules written"]
}

test "keys take no note on a recorded half" {
  tab = open_tab("/")
  tab.click(postmark("1.2"))
  for key in ["1", "backspace", "left", "b", "2"] { tab.press(key) }
  expect tab.is_visible("The Post Office recorded all of this stop, so it needs no notes.")
  expect tab.is_disabled("Undo") and tab.is_disabled("Start over")
}

test "keys don't change the notes that an Explained slip hides" {
  tab = open_tab("/")
  take_notes(tab, "2.2=b")
  write_rules(tab, "Gb>Dr Dr>Eb Eb>Fr")
  tab.click(postmark("1.2"))
  for key in ["down", "1", "backspace"] { tab.press(key) }
  expect tab.is_visible("Your book explains this slip, so it needs no notes.")
  expect tab.is_disabled("Clear stop") and tab.is_disabled("Clear slip")
  tab.press("Control+z")
  expect tab.texts(css("#open-stop [aria-pressed=true]")) == ["Blue"]
}

test "the arrows open each stop along and between the slips, and stop at the edges" {
  tab = open_tab("/")
  tab.click(postmark("1.5"))
  for (key, slip, stop) in [
    ("up", 1, 5),
    ("right", 1, 6),
    ("right", 1, 6),
    ("down", 2, 5),
    ("down", 3, 5),
    ("Control+left", 3, 1),
    ("left", 3, 1),
    ("Control+down", 5, 1),
    ("down", 5, 1),
    ("up", 4, 1),
  ] {
    tab.press(key)
    expect tab.texts(css(".editor h3")) == ["Slip {slip}, stop {stop}"]
    expect tab.is_focused(postmark("{slip}.{stop}"))
  }

  tab.focus("Close the stop")
  tab.press("right")
  expect tab.is_focused(postmark("4.2"))
}

test "the arrows go through the book from a stop that has opened its rule, but not from another" {
  tab = open_tab("/")
  tab.click(postmark("1.1"))
  tab.press("right")
  expect tab.is_focused(cell("Ab"))
  tab.focus(postmark("1.2"))
  tab.press("right")
  expect tab.texts(css(".editor h3")) == ["Slip 1, stop 3"]
}
