import test_tabs { BrowserTab, css, open_tab }
import ../looking { Screen, expect_apart, phone, window }
import ../playing {
  cell, cut_saved_text_short, damage_notice, postmark, solution_without, unsaved_warning,
  write_rules,
}

with test_tabs

fn expect_no_way_to_dismiss(tab: BrowserTab) {
  expect tab.count(css("#warnings button")) == 0 and not tab.is_visible("Dismiss")
}

fn expect_warned(tab: BrowserTab, screen: Screen, words: Str) {
  expect tab.is_visible(words)
  screen.expect_in_view(tab, "#warnings p")
}

test "a whole case that can't be saved is warned of at every move, until it's saved" {
  set_time_limit(2m)
  screen = phone(390, 760)
  tab = screen.open("junior-1")
  tab.set_storage_full(true)
  write_rules(tab, "Ar>B.")
  screen.expect_in_view(tab, ".choices button")
  expect_warned(tab, screen, unsaved_warning)
  expect_no_way_to_dismiss(tab)
  for rule in "Ar>.b {solution_without("Ar")}".words() {
    write_rules(tab, rule)
    expect_warned(tab, screen, unsaved_warning)
  }

  expect tab.is_visible("Case closed")
  tab.click("On to case 2")
  expect_warned(tab, screen, unsaved_warning)
  tab.set_storage_full(false)
  tab.click("Hint")
  expect not tab.is_visible(unsaved_warning)
  tab.visit("/?case=junior-1")
  expect tab.is_visible("Case closed") and tab.texts(css("#written")) == ["14 of 14 rules written"]
}

test "the warning goes when the work is saved, and comes back at the next failure" {
  tab = open_tab("/")
  tab.set_storage_full(true)
  write_rules(tab, "Ar>Bb")
  expect tab.is_visible(unsaved_warning)
  expect_no_way_to_dismiss(tab)
  tab.set_storage_full(false)
  write_rules(tab, "Dr>Eb")
  expect not tab.is_visible(unsaved_warning)
  tab.set_storage_full(true)
  write_rules(tab, "Eb>Fr")
  expect tab.is_visible(unsaved_warning)
  tab.reload()
  expect not tab.is_visible(unsaved_warning)
  expect tab.texts(css("#written")) == ["2 of 14 rules written"]
}

test "on a phone, the notice about damage leaves a rule's choices and a stop's in view" {
  screen = phone(390, 760)
  tab = screen.open("junior-1")
  cut_saved_text_short(tab)
  tab.reload()
  for opener in [cell("Ar"), postmark("1.3")] {
    tab.click(opener)
    screen.expect_in_view(tab, ".choices button")
    expect_warned(tab, screen, damage_notice)
  }
}

test "both warnings stay in view and cover nothing, however the page is scrolled and whatever is open" {
  set_time_limit(2m)
  screen = each(phone(360, 640), phone(390, 760), phone(844, 390), window(1280, 551))
  tab = screen.open("secretary-7")
  cut_saved_text_short(tab)
  tab.set_storage_full(true)
  write_rules(tab, "Er>B.")
  expect tab.is_visible(unsaved_warning) and tab.is_visible(damage_notice)
  expect not tab.overflows_horizontally(css("#warnings p"))
  for opener in [postmark("1.2"), cell("Ir"), postmark("10.1")] {
    tab.click(opener)
    screen.expect_in_view(tab, "#warnings p")
    expect_apart(tab, "#warnings", ".editor")
  }

  for distance in [2000.0, -2000.0] {
    tab.scroll_by(css("#warnings"), 0.0, distance)
    screen.expect_in_view(tab, "#warnings p")
  }

  screen.expect_in_view(tab, ".masthead h1")
  for opener in [css("#docket"), "How to play", "Start over"] {
    tab.click(opener)
    screen.expect_in_view(tab, "#warnings p")
    screen.expect_in_view(tab, "dialog")
    tab.press("escape")
  }
}

test "a hint that can't be saved is in view under both bars, and Dismiss takes only the notice away" {
  screen = phone(360, 640)
  tab = screen.open("junior-1")
  cut_saved_text_short(tab)
  tab.reload()
  tab.set_storage_full(true)
  tab.click("Hint")
  for words in [unsaved_warning, damage_notice] { expect_warned(tab, screen, words) }
  screen.expect_in_view(tab, "#tell-me")
  tab.click("Dismiss")
  expect tab.texts(css("#warnings p")) == [unsaved_warning]
  expect_no_way_to_dismiss(tab)
}

test "a screen reader's live region gets the warning once, and no move or case changes it" {
  tab = open_tab("/")
  region = css("#warnings[aria-live]")
  expect tab.count(region) == 1 and not tab.is_visible(unsaved_warning)
  tab.set_storage_full(true)
  write_rules(tab, "Ar>B.")
  always(
    () => tab.texts(region) == [unsaved_warning],
    () => {
      write_rules(tab, "Ar>.b Dr>Eb")
      for label in ["Hint", "Undo", css("#docket"), "Case 2"] { tab.click(label) }
    },
  )
}

test "with no room, opening a case brings no warning, and undoing the only unsaved move ends it" {
  tab = open_tab("/")
  tab.set_storage_full(true)
  for label in [css("#docket"), "Case 2"] { tab.click(label) }
  expect not tab.is_visible(unsaved_warning)
  write_rules(tab, "Ar>B.")
  expect tab.is_visible(unsaved_warning)
  tab.click("Undo")
  expect not tab.is_visible(unsaved_warning)
}
