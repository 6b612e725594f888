// What the player has just opened or asked for is in view.
import test_tabs { BrowserTab, css }
import ./looking { Screen, phone, window }
import ./playing { cell, postmark }

with test_tabs

fn expect_opens_in_view(tab: BrowserTab, screen: Screen, opener: Str, choices: Int) {
  tab.click(css(opener))
  expect tab.count(css(".choices button")) == choices
  screen.expect_in_view(tab, ".choices button")
  screen.expect_in_view(tab, opener)
}

test "in a short window, a rule opens with its choices in view, from the book, a slip or the map" {
  set_time_limit(2m)
  screen = each(window(1280, 551), window(1280, 585), window(1366, 625))
  tab = screen.open("junior-1")
  for opener in ["#rule-anchors-red", "#stop-1-1", "#ministry-anchors"] {
    expect_opens_in_view(tab, screen, opener, 4)
    tab.reload()
  }

  tab.visit("/?case=secretary-7")
  expect_opens_in_view(tab, screen, "#rule-etiquette-red", 8)
  expect tab.is_enabled("Send to Bells")
}
