import test_tabs { css, open_tab }
import ../reading { stops_on_slip }

with test_tabs

test "each slip says what became of its letter" {
  tab = open_tab("/")
  expect tab.texts(css(".slip h3")) == [
    "No. 1 Delivered to Delays",
    "No. 2 Delivered to Ink",
    "No. 3 Never reached Clocks!",
    "No. 4 Delivered to Fog",
    "No. 5 Delivered to Clocks",
  ]
  expect tab.texts(css(".loop")) == ["back to stop 1, forever"]
  expect tab.texts(css("#explained")) == ["0 of 5 explained"]
}

test "a slip shows its gaps, with what the printed rules add in pencil" {
  tab = open_tab("/")
  expect stops_on_slip(tab, 3) == [
    "Stop 1: Fog under red",
    "Stop 2: Ink under red",
    "Stop 3: Fog under blue",
    "Stop 4: missing",
    "Stop 5: somewhere under red",
    "Stop 6: missing",
  ]
  expect tab.texts(css("#slip-3 .initial")) == ["F", "I", "F", "?", "?", "?"]
  expect tab.texts(css("#slip-3 .pencilled:not(.unknown)")) == ["I"]
  expect tab.count(css("#slip-3 .wax-red")) == 3 and tab.count(css("#slip-3 .inferred")) == 1
}
