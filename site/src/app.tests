import test_tabs { css, open_tab }
import ./playing { cell, stops_on_slip, write_rules }

with test_tabs

test "the example in README.md runs as shown" {
  tab = open_tab("/?case=junior-1")
  expect tab.texts(css("#written")) == ["0 of 14 rules written"]
  expect tab.texts(css("#slip-1 h3")) == ["No. 1 Delivered to Delays"]
  expect stops_on_slip(tab, 1)[..3] == [
    "Stop 1: Anchors under red",
    "Stop 2: somewhere under blue",
    "Stop 3: Clocks under some seal",
  ]
  expect tab.count(css("#arrow-anchors-red")) == 0

  write_rules(tab, "Ar>Bb")
  expect tab.is_visible("When Anchors gets a red seal…")
  expect tab.texts(css("#written")) == ["1 of 14 rules written"]
  expect tab.texts(cell("Ar")) == ["→Bells"] and tab.count(css("#rule-anchors-red .wax-blue")) == 1
  expect tab.texts(css("#stop-1-2 .penciled")) == ["B"]
  expect tab.count(css("#arrow-anchors-red")) == 1 and tab.count(css("#slip-1 .rubber-stamp")) == 0
}

test "no run of random clicks breaks the page" {
  set_time_limit(2m)
  tab = open_tab(each("/", "/?case=secretary-7"))
  tab.run_random_steps(100)
}
