import test_tabs { BrowserTab, becomes_true, css, open_tab, wait }
import ../looking { window }
import ../playing { send_test_letter, write_rules }

with test_tabs

fn trail(tab: BrowserTab) -> Text { tab.texts(css("#trail .initial")).join("") }

fn fate(tab: BrowserTab) -> Text { tab.texts(css("#fate")).join("") }

fn is_envelope_at(tab: BrowserTab, place: Str) -> Bool {
  (tab.attribute(css(".envelope"), "style") else "").contains(place)
}

test "a letter goes a hop at a time, and is resealed on the way" {
  tab = open_tab("/")
  write_rules(tab, "Br>Eb Eb>Fr")
  send_test_letter(tab, "Cb", :ink)
  expect trail(tab) == "C" and fate(tab) == "On its way to Ink…"
  expect is_envelope_at(tab, "394px 62px") and tab.count(css(".envelope .wax-blue")) == 1
  wait(750ms)
  expect trail(tab) == "CB"
  expect is_envelope_at(tab, "228px 62px") and tab.count(css(".envelope .wax-red")) == 1
  wait(5s)
  expect trail(tab) == "CBEFI" and fate(tab) == "Delivered to Ink under red, after 4 hops."
  expect tab.count(css("#map .arrow:not(.faded)")) == 4
  expect tab.count(css("#ministry-ink.addressee")) == 1
}

test "a held letter carries on from where it is, once its rule is written" {
  tab = open_tab("/")
  send_test_letter(tab, "Cb", :anchors)
  wait(5s)
  expect fate(tab) == "Held at Bells under red. Write that rule, and it will carry on."
  write_rules(tab, "Br>Ab")
  expect trail(tab) == "CB"
  wait(2s)
  expect fate(tab) == "Delivered to Anchors under blue, after 2 hops."
}

test "a letter that repeats a stop goes round until it's recalled" {
  tab = open_tab("/")
  write_rules(tab, "Ir>Fr")
  send_test_letter(tab, "Cr", :hats)
  wait(2200ms)
  expect fate(tab) == "Back at Fog under red, so it will circle forever."
  for _ in 0..5 {
    expect trail(tab) == "CFI" and is_envelope_at(tab, "394px 228px")
    wait(700ms)
    expect is_envelope_at(tab, "394px 394px")
    wait(700ms)
  }

  tab.click("Recall")
  wait(2s)
  expect tab.count(css(".envelope")) == 0 and trail(tab) == "" and tab.count(css(".faded")) == 0
}

test "changing a rule that the letter has used takes it back to that office" {
  tab = open_tab("/")
  write_rules(tab, "Br>Er")
  send_test_letter(tab, "Cb", :ink)
  wait(2200ms)
  expect trail(tab) == "CBEF"
  tab.click("Send to Anchors")
  expect trail(tab) == "CB"
  wait(5s)
  expect trail(tab) == "CBA" and fate(tab).starts_with("Held at Anchors under red.")
}

test "a slip's letter can be tested, and testing it again starts it over" {
  tab = open_tab("/")
  tab.click("Test the letter on slip 3")
  expect [tab.value("From"), tab.value("Seal"), tab.value("To")] == ["fog", "red", "clocks"]
  wait(5s)
  expect trail(tab) == "FI"
  tab.click("Test the letter on slip 3")
  expect trail(tab) == "F" and fate(tab) == "On its way to Clocks…"
}

test "a stop on the trail opens its rule, which takes no notes, and writing it moves the letter on" {
  tab = window(1280, 800).open("junior-1")
  tab.click("Test the letter on slip 3")
  held = "Held at Ink under red. Write that rule, and it will carry on."
  expect becomes_true(10s, () => fate(tab) == held)
  tab.click(css("#trail .postmark:nth-child(2)"))
  expect tab.texts(css(".editor h3")) == ["When Ink gets a red seal…"]
  expect not tab.has_text(css(".editor"), "Notes")
  for label in ["Send to Fog", "Reseal in red"] { tab.click(label) }
  expect becomes_true(10s, () => fate(tab) == "Back at Fog under red, so it will circle forever.")
}

test "a letter under gold or green follows that seal's rule, and no other" {
  tab = open_tab("/?case=secretary-1")
  write_rules(tab, "Ag>By By>Cg Cg>Fy Ay>Dg Dg>Gg")
  send_test_letter(tab, "Ag", :fog)
  wait(5s)
  expect trail(tab) == "ABCF" and fate(tab) == "Delivered to Fog under gold, after 3 hops."
  expect tab.count(css("#trail .wax-green")) == 2 and tab.count(css(".envelope .wax-gold")) == 1
  send_test_letter(tab, "Ay", :ink)
  wait(5s)
  expect trail(tab) == "ADG" and fate(tab).starts_with("Held at Gardens under green.")
}
