import test_tabs { BrowserTab, css, open_tab }
import ../looking { Screen, phone, window }
import ../playing { all_but_one_rule, cell, damage_notice, postmark, unsaved_warning, write_rules }

with test_tabs

fn dismiss_if_offered(tab: BrowserTab) {
  if tab.is_visible("Dismiss") { tab.click("Dismiss") }
}

fn expect_warned(tab: BrowserTab, screen: Screen, words: Str) {
  expect tab.is_visible(words)
  screen.expect_in_view(tab, "#warnings p")
}

test "a whole case that can't be saved is warned of at every move, until it's saved" {
  set_time_limit(2m)
  screen = phone(390, 760)
  tab = screen.open("junior-1")
  tab.set_storage_full(true)
  write_rules(tab, "Ar>B.")
  screen.expect_in_view(tab, ".choices button")
  expect_warned(tab, screen, unsaved_warning)
  dismiss_if_offered(tab)
  for rule in "{all_but_one_rule.replace("Ar>Bb", "Ar>.b")} Ib>Hr".words() {
    write_rules(tab, rule)
    expect_warned(tab, screen, unsaved_warning)
  }

  expect tab.is_visible("Case closed")
  tab.click("On to case 2")
  expect_warned(tab, screen, unsaved_warning)
  tab.set_storage_full(false)
  tab.click("Hint")
  expect not tab.is_visible(unsaved_warning)
  tab.visit("/?case=junior-1")
  expect tab.is_visible("Case closed") and tab.texts(css("#written")) == ["14 of 14 rules written"]
}

test "the warning goes when the work is saved, and comes back at the next failure" {
  tab = open_tab("/")
  tab.set_storage_full(true)
  write_rules(tab, "Ar>Bb")
  dismiss_if_offered(tab)
  expect tab.is_visible(unsaved_warning)
  tab.set_storage_full(false)
  write_rules(tab, "Dr>Eb")
  expect not tab.is_visible(unsaved_warning)
  tab.set_storage_full(true)
  write_rules(tab, "Eb>Fr")
  expect tab.is_visible(unsaved_warning)
  tab.reload()
  expect not tab.is_visible(unsaved_warning)
  expect tab.texts(css("#written")) == ["2 of 14 rules written"]
}

fn cut_saved_text_short(tab: BrowserTab) {
  tab.store(:local, "nine-ministries.files", `{"files":{"junior-1":{"entr`)
}

test "on a phone, the notice about damage leaves a rule's choices and a stop's in view" {
  screen = phone(390, 760)
  tab = screen.open("junior-1")
  cut_saved_text_short(tab)
  tab.reload()
  for opener in [cell("Ar"), postmark("1.3")] {
    tab.click(opener)
    screen.expect_in_view(tab, ".choices button")
    expect_warned(tab, screen, damage_notice)
  }
}
