// What the player has just opened or asked for is in view.
import random
import test_tabs { BrowserTab, becomes_true, css, wait }
import ./looking { Screen, expect_above, expect_apart, phone, window }
import ./playing {
  cell, cut_saved_text_short, postmark, send_test_letter, solution_without, tab_to, take_notes,
  write_rules,
}

with test_tabs

fn expect_opens_in_view(tab: BrowserTab, screen: Screen, opener: Str, choices: Int) {
  tab.click(css(opener))
  expect tab.count(css(".choices button")) == choices
  screen.expect_in_view(tab, ".choices button")
  screen.expect_in_view(tab, opener)
}

test "in a short window, a rule opens with its choices in view, from the book, a slip or the map" {
  set_time_limit(2m)
  screen = each(window(1280, 551), window(1280, 585), window(1366, 625))
  tab = screen.open("junior-1")
  for opener in ["#rule-anchors-red", "#stop-1-1", "#ministry-anchors"] {
    expect_opens_in_view(tab, screen, opener, 4)
    tab.reload()
  }

  tab.visit("/?case=secretary-7")
  expect_opens_in_view(tab, screen, "#rule-etiquette-red", 8)
  expect tab.is_enabled("Send to Bells")
}

// The smallest screen that's promised for each layout: one column, one with the slips pinned, two
// columns and three.
fn smallest_screens() -> List<Screen> {
  [phone(360, 640), phone(360, 700), phone(760, 640), window(1280, 551)]
}

// With this, the next move leaves the least room, as both warnings show.
fn spoil_storage(tab: BrowserTab) {
  cut_saved_text_short(tab)
  tab.set_storage_full(true)
}

// Scrolls it as near to the bottom of the screen as it goes, where an open rule would cover it.
fn click_low(tab: BrowserTab, screen: Screen, selector: Str) {
  tab.press("escape")
  tab.hover(css(selector))
  box = tab.bounding_box(css(selector))
  tab.scroll_by(css(selector), 0.0, box.y + box.height + 2.0 - F64(screen.height))
  tab.click(css(selector))
}

fn expect_open_with(tab: BrowserTab, screen: Screen, selector: Str) {
  screen.expect_in_view(tab, ".editor > *")
  screen.expect_in_view(tab, selector)
}

test "wherever a rule or a stop is opened from, that and all its choices are in view" {
  set_time_limit(2m)
  screen = smallest_screens()[each(0..4)]
  tab = screen.open("secretary-7")
  spoil_storage(tab)

  // The first move brings up a warning, which pushes the page down.
  click_low(tab, screen, "#rule-etiquette-red")
  tab.press("b")
  expect_open_with(tab, screen, "#rule-etiquette-red")
  send_test_letter(tab, "Er", :ink)
  for opener in [
    "#rule-ink-green",
    "#rule-anchors-red",
    "#stop-1-1",
    "#stop-10-1",
    "#stop-4-2",
    "#ministry-ink",
    "#ministry-anchors",
    "#trail .postmark",
  ] {
    click_low(tab, screen, opener)
    expect_open_with(tab, screen, opener)
  }
}

test "each rule that the arrows reach is in view with its choices" {
  set_time_limit(2m)
  screen = smallest_screens()[each(0..4)]
  tab = screen.open("secretary-7")
  spoil_storage(tab)
  tab.press("?")
  tab.click(cell("Ar"))
  for key in ["down", "up"] {
    for _ in 0..8 {
      tab.press(key)
      screen.expect_in_view(tab, ".rule:focus")
    }

    screen.expect_in_view(tab, ".editor > *")
  }
}

test "Control and an arrow go to the book's edge, where the cell is in view with its seals" {
  screen = window(1280, 551)
  tab = screen.open("secretary-7")
  tab.click(cell("Ar"))
  for (key, reached) in [("down", "Ir"), ("right", "Ig"), ("up", "Ag"), ("left", "Ar")] {
    tab.press("Control+{key}")
    expect tab.is_focused(cell(reached))
    expect_open_with(tab, screen, ".rule:focus")
  }
}

test "in a narrow window, the rule that the arrows reach isn't hidden behind a slip's memo" {
  screen = window(360, 740)
  tab = screen.open_and_shrink("secretary-1")
  tab.press("?")
  tab.click(cell("Ir"))
  tab.scroll_by(cell("Ir"), 0.0, 150.0)
  for _ in 0..8 { tab.press("up") }

  screen.expect_in_view(tab, "#rule-anchors-red", slack: 0.0)
}

test "nothing that the keyboard reaches is behind the pinned slips, however tall they are" {
  set_time_limit(2m)
  tab = each(window(320, 700), window(750, 700)).open_and_shrink("junior-133")
  match each(0..4) {
    0 => {}
    1 => tab.press("?")
    2 => write_rules(tab, "Er>Fr")
    else => {
      take_notes(tab, "4.2=BCDErb 4.4=I")
      tab.press("?")
      expect tab.count(css("#slip-4 :is(.misfit, #memo)")) == 2
    }
  }

  // Back through the test letter's form, the map and the open rule, and then up the book.
  tab.click(cell("Ir"))
  tab.focus("Send a test letter")
  for _ in 0..40 {
    tab.press(if tab.count(css(".rule:focus")) == 1 { "up" } else { "shift+tab" })
    expect_apart(tab, ":focus", ".slips")
  }

  expect tab.is_focused(cell("Ar"))
}

test "a memo is in view with the rule that it opens, and so is the certificate" {
  set_time_limit(2m)
  screen = smallest_screens()[each(0..4)]
  tab = screen.open("junior-1")
  spoil_storage(tab)
  for _ in 0..2 { tab.press("?") }
  expect_open_with(tab, screen, "#memo > *")
  write_rules(tab, "Ar>Bb Ab>Bb")
  tab.press("?")
  expect tab.is_visible("Erase it")
  expect_open_with(tab, screen, "#memo > *")
  write_rules(tab, "Ab>D. {solution_without("Ar Ab")}")
  screen.expect_in_view(tab, "#certificate")
}

test "when a pinned slip's button finds a wrong rule, the memo isn't behind the slips" {
  screen = each(window(390, 760), window(750, 700))
  tab = screen.open_and_shrink("junior-1")
  write_rules(tab, "Hr>Gb")
  tab.focus("Send a test letter")
  tab.scroll_by("Send a test letter", 0.0, 1000.0)
  tab.click("Hint for slip 1")
  wait(1s)
  expect_above(tab, ".slips", "#memo")
  expect_above(tab, "#memo", ".editor")
}

test "Look elsewhere brings the new memo into view on a phone, and the focus goes with it" {
  screen = window(390, 760)
  tab = screen.open_and_shrink("junior-1")
  write_rules(tab, "Gb>D. Eb>Fr")
  tab.click("Hint for slip 2")
  tab_to(tab, "Look elsewhere", 40)
  tab.press("enter")
  wait(1s)
  screen.expect_in_view(tab, "#slip-5 #memo", slack: 0.0)
  expect tab.is_focused("Tell me")
}

test "a toast doesn't cover the open rule" {
  screen = smallest_screens()[each(0..4)]
  tab = screen.open("junior-1")
  click_low(tab, screen, "#rule-anchors-red")
  tab.press("i")
  expect tab.is_visible("No tube runs from Anchors to Ink.")
  expect_open_with(tab, screen, "#rule-anchors-red")
}

// Opens Anchors under red, and scrolls until its cell is this far down the screen.
fn open_first_rule_at(tab: BrowserTab, top: F64) {
  tab.click(cell("Ar"))
  tab.scroll_by(cell("Ar"), 0.0, tab.bounding_box(cell("Ar")).y - top)
}

test "in a short, narrow window, the arrows don't take the open rule under a toast" {
  screen = window(360, 640)
  tab = screen.open("junior-1")
  open_first_rule_at(tab, 10.0)
  for key in ["down", "down", "a", "up", "up"] { tab.press(key) }
  expect tab.is_visible("No tube runs from Clocks to Anchors.")
  expect_open_with(tab, screen, "#rule-anchors-red")
}

test "a dispute that makes the pinned slips taller doesn't hide the open rule's cell" {
  screen = window(390, 760)
  tab = screen.open("junior-1")
  open_first_rule_at(tab, tab.bounding_box(css(".slips")).height + 5.0)
  tab.press("d")
  wait(1s)
  expect tab.is_visible("Disputed")
  expect_open_with(tab, screen, "#rule-anchors-red")
}

test "a dispute that pushes the book down doesn't put the open rule's cell under its choices" {
  screen = each(phone(360, 640), phone(360, 700))
  tab = screen.open("junior-1")
  click_low(tab, screen, "#rule-anchors-red")
  tab.click("Send to Delays")
  wait(1s)
  expect tab.is_visible("Disputed")
  expect_open_with(tab, screen, "#rule-anchors-red")
}

test "on a phone, testing a slip's letter brings the map into view below the slip" {
  screen = window(375, 760)
  tab = screen.open_and_shrink("junior-1")
  tab.click("Test the letter on slip 1")
  wait(1s)
  for part in ["#slip-1", "#map"] { screen.expect_in_view(tab, part, slack: 0.0) }
  expect_above(tab, "#slip-1", "#map")
}

fn expect_report(tab: BrowserTab, screen: Screen, words: Str) {
  expect becomes_true(10s, () => tab.texts(css("#fate")) == [words])
  screen.expect_in_view(tab, "#fate")
}

test "on a short screen, the report says why a slip's letter was held" {
  screen = each(window(1366, 657), window(1280, 551), phone(390, 760), phone(844, 390))
  tab = screen.open("junior-1")
  tab.click("Test the letter on slip 1")
  expect_report(tab, screen, "Held at Anchors under red. Write that rule, and it will carry on.")
}

test "the report is still in view when a letter is held after several hops" {
  screen = window(1366, 657)
  tab = screen.open("junior-1")
  write_rules(tab, solution_without("Ib"))
  tab.click("Test the letter on slip 3")
  expect_report(tab, screen, "Held at Ink under blue. Write that rule, and it will carry on.")
}

// In secretary-7, these take a letter from Anchors under red over two rows of the trail.
const long_way = "Ar>Br Br>Ay Ay>By By>Ag Ag>Bg Bg>Cg Cg>Bb Bb>Cr Cr>Fr Fr>Eg"

// Either all of the map shows, or the report is about as low as it can be.
fn expect_report_and_map(tab: BrowserTab, screen: Screen) {
  screen.expect_in_view(tab, "#report")
  is_covered_below = screen.width < 1180 and tab.count(css(".editor")) == 1
  floor = if is_covered_below { tab.bounding_box(css(".editor")).y } else { F64(screen.height) }
  report = tab.bounding_box(css("#report"))
  if floor - (report.y + report.height) > 32.0 { screen.expect_in_view(tab, "#map") }
}

test "after either Test button, the report is in view at every hop, with as much of the map as fits" {
  set_time_limit(2m)
  screen = (smallest_screens() + [phone(844, 390), phone(430, 1000)])[each(0..6)]
  tab = screen.open("secretary-7")
  if screen.height > 390 { spoil_storage(tab) }
  write_rules(tab, long_way)
  send_test_letter(tab, "Ar", :ink)
  for _ in 0..12 {
    expect_report_and_map(tab, screen)
    wait(700ms)
  }

  expect_report(
    tab,
    screen,
    "Held at Etiquette under green. Write that rule, and it will carry on.",
  )

  // A stop's choices are taller than a rule's.
  tab.click(css("#stop-1-2"))
  for has_choices in [true, false] {
    if not has_choices { tab.click("Close the stop") }
    tab.click("Test the letter on slip 1")
    expect_report_and_map(tab, screen)
    wait(10s)
    expect_report_and_map(tab, screen)
  }
}

test "a letter on its way doesn't pull back a player who has scrolled away" {
  screen = phone(360, 640)
  tab = screen.open("secretary-7")
  write_rules(tab, long_way)
  send_test_letter(tab, "Ar", :ink)
  tab.scroll_by(css("#trail"), 0.0, -2000.0)
  wait(10s)
  screen.expect_in_view(tab, ".masthead h1")
}

fn expect_arrow_opens(tab: BrowserTab, screen: Screen, key: Str, slip: Int, stop: Int) {
  tab.press(key)
  expect tab.is_focused(css("#stop-{slip}-{stop}"))
  screen.expect_in_view(tab, "#stop-{slip}-{stop}")
}

test "in a narrow window, Down brings the next slip's stop into view" {
  screen = window(390, 760)
  tab = screen.open("junior-1")
  tab_to(tab, postmark("1.2"), 10)
  tab.press("left")
  expect_arrow_opens(tab, screen, "down", 2, 1)
}

test "the first stop of each of ten slips comes into view, going down and going up" {
  set_time_limit(2m)
  screen = window(500, 760)
  tab = screen.open("secretary-7")
  tab.press_in(css("#stop-1-2"), "left")
  for slip in 2..=10 { expect_arrow_opens(tab, screen, "down", slip, 1) }
  for slip in reverse 1..=9 { expect_arrow_opens(tab, screen, "up", slip, 1) }
}

// The pile snaps to a slip, and which one it picks depends on how many fit across the screen.
test "every stop that a random walk of the arrows opens is in view, at any width" {
  set_time_limit(2m)
  (width, height) =
    each((360, 640), (430, 700), (560, 640), (680, 700), (759, 640), (900, 640), (1280, 551))
  screen = window(width, height)
  tab = screen.open("secretary-7")
  tab.click(css("#stop-1-2"))
  var rng = random.new(width)
  for _ in 0..12 {
    along = ["Control+left", "Control+right", "left"][rng.below(3)]
    for key in [along, if rng.below(3) == 0 { "up" } else { "down" }] {
      tab.press(key)
      screen.expect_in_view(tab, ".postmark:focus")
    }
  }
}

test "a slip's memo comes into view from the far end of the pile, at any width" {
  set_time_limit(2m)
  screen = window(each(360, 560, 759), 700)
  tab = screen.open("secretary-7")
  for (slip, other_end) in [(2, 10), (9, 1)] {
    tab.click("Hint for slip {slip}")
    tab.click(css("#stop-{other_end}-1"))
    tab.press("?")
    screen.expect_in_view(tab, "#memo > *")
  }
}
