// The fullest rules, stops and slips fit small screens, and are in view there.
import test_tabs { BrowserTab, css, wait }
import ./looking { Screen, is_within, window }
import ./playing { cell, postmark, stops_on_slip, tab_to, take_notes }

with test_tabs

test "the largest case fits a phone, a tablet and a laptop, with the open rule in view" {
  screen = each(window(360, 740), window(820, 1100), window(1280, 720))
  tab = screen.open_and_shrink("secretary-1")
  tab.click(cell("Er"))
  expect not tab.overflows_horizontally(css("html"))
  expect not tab.overflows_horizontally(css(".editor"))
  screen.expect_in_view(tab, ".editor", slack: 0.0)
}

test "the open rule fits a phone with its button for notes" {
  tab = window(360, 740).open_and_shrink("secretary-7")
  take_notes(tab, "8.4=Eg")
  tab.click(postmark("8.4"))
  expect tab.is_visible("Notes on stop 4") and not tab.overflows_horizontally(css(".editor"))
}

// One for each layout: one column with the slips pinned, one without, two columns and three.
const screens = [window(390, 760), window(320, 480), window(820, 1100), window(1280, 600)]

test "a stop and its choices are in view together, by pointer or by keyboard, and its notes fit it" {
  set_time_limit(2m)
  screen = screens[each(0..screens.size)]
  is_by_keyboard = each(false, true)
  tab = screen.open_and_shrink("secretary-7")
  if is_by_keyboard {
    tab_to(tab, postmark("1.2"), 10)
    for _ in 0..7 { tab.press("down") }
    for _ in 0..6 { tab.press("right") }
  } else {
    tab.click(postmark("8.8"))
  }

  wait(1s)
  for (key, name) in [
    ("b", "Bells"),
    ("d", "Delays"),
    ("f", "Fog"),
    ("h", "Hats"),
    ("1", "red"),
    ("3", "gold"),
    ("4", "green"),
  ] {
    if is_by_keyboard { tab.press(key) } else { tab.click("Shortlist {name}") }
    expect tab.count(css(".shortlists button")) == 13
    for part in ["#stop-8-8", ".shortlists button"] { screen.expect_in_view(tab, part, slack: 0.0) }
  }

  if is_by_keyboard { tab.press("escape") } else { tab.click("Close the stop") }
  expect stops_on_slip(tab, 8)[7]
    == "Stop 8: missing, maybe Bells or Delays or Fog or Hats, maybe red or gold or green"
  expect tab.texts(css(".maybe-offices > *")) == ["B", "D", "F", "H"]
  expect tab.count(css(".maybe-seals :is(.wax-red, .wax-gold, .wax-green)")) == 3
  shown = tab.bounding_boxes(css(".maybe-offices > *, .maybe-seals > *"))
  stop = tab.bounding_box(css("#slip-8 .stop:nth-child(8)"))
  expect shown.size == 7 and shown.all(box => is_within(box, stop) and box.height >= 9.0)
}

fn expect_heading_fits(tab: BrowserTab, number: Int) {
  parts = tab.bounding_boxes(css("#slip-{number} > header > *, #slip-{number} .route"))
  expect parts.size == 4 and not tab.overflows_horizontally(css("#slip-{number} h3"))
  for index, part in parts {
    expect is_within(part, tab.bounding_box(css("#slip-{number}")))
    expect not parts[..index].any(other => other.overlaps(part))
  }
}

test "a slip's buttons fit, and it's in view with its memo, by touch or by keyboard" {
  set_time_limit(2m)
  size = screens[each(0..screens.size)]
  is_by_keyboard = each(false, true)
  screen = Screen { ..size, is_phone: not is_by_keyboard }
  tab = screen.open("secretary-7")

  // Slip 4 has the longest heading.
  for number in [4, 8] { expect_heading_fits(tab, number) }

  if is_by_keyboard { tab_to(tab, "Hint for slip 8", 40) }
  for words in [
    "Think about the step from stop 1 to stop 2. "
      + "What would fit the rest of this slip, the map and your rules?",
    "Stop 1 is Anchors under green, and stop 2 can only be Delays under gold.",
  ] {
    if is_by_keyboard { tab.press("enter") } else { tab.tap("Hint for slip 8") }
    wait(1s)
    expect tab.texts(css("#slip-8 #memo p")) == [words]
    screen.expect_in_view(tab, "#slip-8 > *", slack: 0.0)
  }

  expect not tab.overflows_horizontally(css("html"))
}
