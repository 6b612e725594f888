import test_tabs { css, open_tab }
import ../playing { cell, rule_in_book }

with test_tabs

test "rules are written with initials and numbers, and the arrows move through the book" {
  tab = open_tab("/")
  tab.click(cell("Ar"))
  for key in ["b", "2", "right", "right", "down", "e", "3", "1"] { tab.press(key) }
  expect rule_in_book(tab, "Ar") == "Anchors under red: to Bells under blue"
  expect rule_in_book(tab, "Bb") == "Bells under blue: to Etiquette under red"
  expect tab.is_focused(cell("Bb"))
  tab.press("backspace")
  expect rule_in_book(tab, "Bb") == "Bells under blue: blank"
  tab.press("Control+z")
  expect rule_in_book(tab, "Bb") == "Bells under blue: to Etiquette under red"
  tab.press("escape")
  tab.press("a")
  expect rule_in_book(tab, "Bb") == "Bells under blue: to Etiquette under red"
}

test "each initial chooses its own ministry" {
  tab = open_tab("/")
  for (key, from, written) in [
    ("a", "Db", "Delays under blue: to Anchors"),
    ("b", "Eb", "Etiquette under blue: to Bells"),
    ("c", "Fb", "Fog under blue: to Clocks"),
    ("d", "Eb", "Etiquette under blue: to Delays"),
    ("e", "Hb", "Hats under blue: to Etiquette"),
    ("f", "Eb", "Etiquette under blue: to Fog"),
    ("g", "Hb", "Hats under blue: to Gardens"),
    ("h", "Eb", "Etiquette under blue: to Hats"),
    ("i", "Hb", "Hats under blue: to Ink"),
  ] {
    tab.click(cell(from))
    tab.press(key)
    expect rule_in_book(tab, from) == "{written} under some seal"
  }
}

test "each number chooses its own seal, if the case has that many" {
  (code, seals) = each(
    ("junior-1", "red blue blue blue"),
    ("senior-1", "red blue gold gold"),
    ("secretary-1", "red blue gold green"),
  )

  tab = open_tab("/?case={code}")
  tab.click(cell("Ir"))
  for index, seal in seals.words().list() {
    tab.press("{index + 1}")
    expect rule_in_book(tab, "Ir") == "Ink under red: to somewhere under {seal}"
  }
}

test "the arrows reach all four seals, and stop at the book's edges" {
  tab = open_tab("/?case=secretary-1")
  tab.click(cell("Hb"))
  for (key, reached) in [
    ("right", "Hy"),
    ("right", "Hg"),
    ("right", "Hg"),
    ("down", "Ig"),
    ("down", "Ig"),
    ("left", "Iy"),
    ("up", "Hy"),
  ] {
    tab.press(key)
    expect tab.is_focused(cell(reached)) and tab.attribute(cell(reached), "aria-pressed") == "true"
  }
}

test "keys can't name a distant office, or change a printed rule" {
  tab = open_tab("/")
  tab.click(cell("Ar"))
  tab.press("i")
  expect tab.is_visible("No tube runs from Anchors to Ink.")
  tab.click(cell("Cr"))
  for key in ["b", "2", "delete"] { tab.press(key) }
  expect rule_in_book(tab, "Cr") == "Clocks under red: to Fog under red, printed"
  expect tab.is_disabled("Undo")
}

test "keys that are pressed in the test letter's form don't write rules" {
  tab = open_tab("/")
  tab.click(cell("Ar"))
  tab.press_in("From", "b")
  tab.press_in("From", "down")
  expect rule_in_book(tab, "Ar") == "Anchors under red: blank"
  expect tab.is_visible("When Anchors gets a red seal…")
}

test "a question mark asks for a hint" {
  tab = open_tab("/")
  tab.press("?")
  expect tab.count(css("#memo")) == 1
}
