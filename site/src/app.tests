import test_tabs { BoundingBox, BrowserTab, css, open_blank_tab, open_tab, wait }
import ./looking { is_within }
import ./playing { cell, postmark, stops_on_slip, take_notes, write_rules }

with test_tabs

test "the largest case fits a phone, a tablet and a laptop, with the open rule in view" {
  (width, height) = each((360, 740), (820, 1100), (1280, 720))
  tab = open_tab("/?case=secretary-1")
  tab.resize(width, height)
  tab.click(cell("Er"))
  expect not tab.overflows_horizontally(css("html"))
  expect not tab.overflows_horizontally(css(".editor"))
  editor = tab.bounding_box(css(".editor"))
  expect editor.y >= 0.0 and editor.y + editor.height <= F64(height)
}

test "on a phone, testing a slip's letter brings the map into view below the slip" {
  tab = open_tab("/")
  tab.resize(375, 760)
  tab.click("Test the letter on slip 1")
  wait(1s)
  (slip, map) = (tab.bounding_box(css("#slip-1")), tab.bounding_box(css("#map")))
  expect 0.0 <= slip.y and slip.y + slip.height <= map.y and map.y + map.height <= 760.0
}

test "in a narrow window, the rule that the arrows reach isn't hidden behind a slip's memo" {
  tab = open_tab("/?case=secretary-1")
  tab.resize(360, 740)
  tab.press("?")
  tab.click(cell("Ir"))
  tab.scroll_by(cell("Ir"), 0.0, 150.0)
  for _ in 0..8 { tab.press("up") }

  expect not tab.bounding_box(cell("Ar")).overlaps(tab.bounding_box(css(".slips")))
}

test "nothing that the keyboard reaches is behind the pinned slips, however tall they are" {
  set_time_limit(2m)
  (width, height) = each((320, 700), (750, 700))
  tab = open_tab("/?case=junior-133")
  tab.resize(width, height)
  match each(0..4) {
    0 => {}
    1 => tab.press("?")
    2 => write_rules(tab, "Er>Fr")
    else => {
      take_notes(tab, "4.2=BCDErb 4.4=I")
      tab.press("?")
      expect tab.count(css("#slip-4 :is(.misfit, #memo)")) == 2
    }
  }

  // Back through the test letter's form, the map and the open rule, and then up the book.
  tab.click(cell("Ir"))
  tab.focus("Send a test letter")
  for _ in 0..40 {
    tab.press(if tab.count(css(".rule:focus")) == 1 { "up" } else { "shift+tab" })
    expect not tab.bounding_box(css(":focus")).overlaps(tab.bounding_box(css(".slips")))
  }

  expect tab.is_focused(cell("Ar"))
}

fn expect_in_view_together(tab: BrowserTab, stop: Str, width: Int, height: Int) {
  screen = BoundingBox { x: 0.0, y: 0.0, width: F64(width), height: F64(height) }
  expect is_within(tab.bounding_box(postmark(stop)), screen)
  expect not tab.bounding_box(postmark(stop)).overlaps(tab.bounding_box(css(".editor")))
  choices = tab.bounding_boxes(css(".shortlists button"))
  expect choices.size == 13 and choices.all(choice => is_within(choice, screen))
}

test "a stop and its choices are in view together, by pointer or by keyboard, and its notes fit it" {
  set_time_limit(2m)
  (width, height) = each((390, 760), (320, 480), (820, 1100), (1280, 600))
  is_by_keyboard = each(false, true)
  tab = open_tab("/?case=secretary-7")
  tab.resize(width, height)
  if is_by_keyboard {
    for _ in 0..10 {
      if not tab.is_focused(postmark("1.2")) { tab.press("tab") }
    }

    for _ in 0..7 { tab.press("down") }
    for _ in 0..6 { tab.press("right") }
  } else {
    tab.click(postmark("8.8"))
  }

  wait(1s)
  for (key, name) in [
    ("b", "Bells"),
    ("d", "Delays"),
    ("f", "Fog"),
    ("h", "Hats"),
    ("1", "red"),
    ("3", "gold"),
    ("4", "green"),
  ] {
    if is_by_keyboard { tab.press(key) } else { tab.click("Shortlist {name}") }
    expect_in_view_together(tab, "8.8", width, height)
  }

  if is_by_keyboard { tab.press("escape") } else { tab.click("Close the stop") }
  expect stops_on_slip(tab, 8)[7]
    == "Stop 8: missing, maybe Bells or Delays or Fog or Hats, maybe red or gold or green"
  expect tab.texts(css(".maybe-offices > *")) == ["B", "D", "F", "H"]
  expect tab.count(css(".maybe-seals :is(.wax-red, .wax-gold, .wax-green)")) == 3
  shown = tab.bounding_boxes(css(".maybe-offices > *, .maybe-seals > *"))
  stop = tab.bounding_box(css("#slip-8 .stop:nth-child(8)"))
  expect shown.size == 7 and shown.all(box => is_within(box, stop) and box.height >= 9.0)
}

test "the open rule fits a phone with its button for notes" {
  tab = open_tab("/?case=secretary-7")
  tab.resize(360, 740)
  take_notes(tab, "8.4=Eg")
  tab.click(postmark("8.4"))
  expect tab.is_visible("Notes on stop 4") and not tab.overflows_horizontally(css(".editor"))
}

fn tab_to(tab: BrowserTab, label: Str) {
  for _ in 0..40 {
    if not tab.is_focused(label) { tab.press("tab") }
  }

  expect tab.is_focused(label)
}

fn expect_heading_fits(tab: BrowserTab, number: Int) {
  parts = tab.bounding_boxes(css("#slip-{number} > header > *, #slip-{number} .route"))
  expect parts.size == 4 and not tab.overflows_horizontally(css("#slip-{number} h3"))
  for index, part in parts {
    expect is_within(part, tab.bounding_box(css("#slip-{number}")))
    expect not parts[..index].any(other => other.overlaps(part))
  }
}

test "a slip's buttons fit, and it's in view with its memo, by touch or by keyboard" {
  set_time_limit(2m)
  (width, height) = each((390, 760), (320, 480), (820, 1100), (1280, 600))
  is_by_keyboard = each(false, true)
  tab = open_blank_tab()
  if not is_by_keyboard { tab.add_touch_screen() }
  tab.resize(width, height)
  tab.visit("/?case=secretary-7")

  // Slip 4 has the longest heading.
  for number in [4, 8] { expect_heading_fits(tab, number) }

  if is_by_keyboard { tab_to(tab, "Hint for slip 8") }
  for words in [
    "Think about the step from stop 1 to stop 2. "
      + "What would fit the rest of this slip, the map and your rules?",
    "Stop 1 is Anchors under green, and stop 2 can only be Delays under gold.",
  ] {
    if is_by_keyboard { tab.press("enter") } else { tab.tap("Hint for slip 8") }
    wait(1s)
    expect tab.texts(css("#slip-8 #memo p")) == [words]
    for part in tab.bounding_boxes(css("#slip-8 > *")) {
      expect is_within(part, BoundingBox { x: 0.0, y: 0.0, width: F64(width), height: F64(height) })
      if tab.count(css(".editor")) == 1 {
        expect not tab.bounding_box(css(".editor")).overlaps(part)
      }
    }
  }

  expect not tab.overflows_horizontally(css("html"))
}

test "Look elsewhere brings the new memo into view on a phone, and the focus goes with it" {
  tab = open_tab("/")
  tab.resize(390, 760)
  write_rules(tab, "Gb>D. Eb>Fr")
  tab.click("Hint for slip 2")
  tab_to(tab, "Look elsewhere")
  tab.press("enter")
  wait(1s)
  screen = BoundingBox { x: 0.0, y: 0.0, width: 390.0, height: 760.0 }
  expect is_within(tab.bounding_box(css("#slip-5 #memo")), screen) and tab.is_focused("Tell me")
}

test "when a pinned slip's button finds a wrong rule, the memo isn't behind the slips" {
  (width, height) = each((390, 760), (750, 700))
  tab = open_tab("/")
  tab.resize(width, height)
  write_rules(tab, "Hr>Gb")
  tab.focus("Send a test letter")
  tab.scroll_by("Send a test letter", 0.0, 1000.0)
  tab.click("Hint for slip 1")
  wait(1s)
  (slips, memo) = (tab.bounding_box(css(".slips")), tab.bounding_box(css("#memo")))
  expect slips.y + slips.height <= memo.y
  expect memo.y + memo.height <= tab.bounding_box(css(".editor")).y
}

test "no run of random clicks breaks the page" {
  set_time_limit(2m)
  tab = open_tab(each("/", "/?case=secretary-7"))
  tab.run_random_steps(100)
}
