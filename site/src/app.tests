import test_tabs { css, open_tab, wait }
import ./playing { cell, write_rules }

with test_tabs

test "the largest case fits a phone, a tablet and a laptop, with the open rule in view" {
  (width, height) = each((360, 740), (820, 1100), (1280, 720))
  tab = open_tab("/?case=secretary-1")
  tab.resize(width, height)
  tab.click(cell("Er"))
  expect not tab.overflows_horizontally(css("html"))
  expect not tab.overflows_horizontally(css(".editor"))
  editor = tab.bounding_box(css(".editor"))
  expect editor.y >= 0.0 and editor.y + editor.height <= F64(height)
}

test "on a phone, testing a slip's letter brings the map into view below the slip" {
  tab = open_tab("/")
  tab.resize(375, 760)
  tab.click("Test the letter on slip 1")
  wait(1s)
  (slip, map) = (tab.bounding_box(css("#slip-1")), tab.bounding_box(css("#map")))
  expect 0.0 <= slip.y and slip.y + slip.height <= map.y and map.y + map.height <= 760.0
}

test "in a narrow window, the rule that the arrows reach isn't hidden behind a slip's memo" {
  tab = open_tab("/?case=secretary-1")
  tab.resize(360, 740)
  tab.press("?")
  tab.click(cell("Ir"))
  tab.scroll_by(cell("Ir"), 0.0, 150.0)
  for _ in 0..8 { tab.press("up") }

  expect not tab.bounding_box(cell("Ar")).overlaps(tab.bounding_box(css(".slips")))
}

test "nothing that the keyboard reaches is behind the pinned slips, however tall they are" {
  set_time_limit(2m)
  (width, height) = each((320, 700), (750, 700))
  tab = open_tab("/?case=junior-133")
  tab.resize(width, height)
  match each(0..3) {
    0 => {}
    1 => tab.press("?")
    else => write_rules(tab, "Er>Fr")
  }

  // Back through the test letter's form, the map and the open rule, and then up the book.
  tab.click(cell("Ir"))
  tab.focus("Send a test letter")
  for _ in 0..40 {
    tab.press(if tab.count(css(".rule:focus")) == 1 { "up" } else { "shift+tab" })
    expect not tab.bounding_box(css(":focus")).overlaps(tab.bounding_box(css(".slips")))
  }

  expect tab.is_focused(cell("Ar"))
}

test "no run of random clicks breaks the page" {
  set_time_limit(2m)
  tab = open_tab(each("/", "/?case=secretary-7"))
  tab.run_random_steps(100)
}
