// Plays the page and reads it back, for the page tests.
import test_tabs { BrowserTab, css }
import ./rules/notation { entries_of, jottings, place, stop }
import ./rules/town { Office, Stop }

// The solution of junior-1.
pub const solution =
  "Ar>Bb Ab>Db Br>Ab Bb>Cb Dr>Eb Db>Ar Eb>Fr Fb>Ib Gr>Hb Gb>Dr Hr>Er Hb>Ib Ir>Fb Ib>Hr"

// Leaves out the rules for stops such as "Ar Ib".
pub fn solution_without(left_out: Str) -> Text {
  solution.words().list().filter(rule => not left_out.contains(rule[..2])).join(" ")
}

pub const files_key = "nine-ministries.files"
pub const unsaved_warning = "Your changes couldn't be saved on this device."
pub const damage_notice = "Some saved work couldn't be read."

pub fn stops_on_slip(tab: BrowserTab, number: Int) -> List<Text> {
  List.filled_by(
    tab.count(css("#slip-{number} .postmark")),
    position => label_of(tab, "#slip-{number} .stop:nth-child({position + 1}) .postmark"),
  )
}

pub fn cell(word: Str) -> Text { cell_at(stop(word)) }

fn cell_at(from: Stop) -> Text { css("#rule-{from.office.name}-{from.seal.name}") }

pub fn rule_in_book(tab: BrowserTab, word: Str) -> Text {
  tab.attribute(cell(word), "aria-label") else panic("{word} has no label")
}

// Enters rules such as "Ar>Bb Bb>C." with the pointer.
pub fn write_rules(tab: BrowserTab, rules: Str) {
  for entry in entries_of(rules) {
    tab.click(cell_at(entry.stop))
    if entry.rule.office is some(office) { tab.click("Send to {office.title}") }
    if entry.rule.seal is some(seal) { tab.click("Reseal in {seal.name}") }
  }
}

// A stop such as "1.5", which is on slip 1.
pub fn postmark(word: Str) -> Text {
  css("#stop-{place(word).slip + 1}-{place(word).position + 1}")
}

// Opens a stop's notes with the pointer. A whole stop opens its rule first.
pub fn open_stop(tab: BrowserTab, word: Str) {
  tab.click(postmark(word))
  if tab.is_visible("Close the rule") { tab.click("Notes on stop {place(word).position + 1}") }
}

// Makes choices such as "1.5=AErb 2.2=b" with the pointer.
pub fn take_notes(tab: BrowserTab, notes: Str) {
  for jotting in jottings(notes) {
    open_stop(tab, "{jotting.place.slip + 1}.{jotting.place.position + 1}")
    for office in jotting.note.offices { tab.click("Shortlist {office.title}") }
    for seal in jotting.note.seals { tab.click("Shortlist {seal.name}") }
  }
}

// Opens a stop, and reads back what's chosen there.
pub fn chosen_at(tab: BrowserTab, word: Str) -> Text {
  open_stop(tab, word)
  tab.texts(css("#open-stop [aria-pressed=true]")).join(" ")
}

pub fn tab_to(tab: BrowserTab, target: Str, max_presses: Int) {
  for _ in 0..max_presses {
    if not tab.is_focused(target) { tab.press("tab") }
  }

  expect tab.is_focused(target)
}

pub fn send_test_letter(tab: BrowserTab, from: Str, to: Office) {
  tab.type("From", stop(from).office.title)
  tab.type("Seal", stop(from).seal.title)
  tab.type("To", to.title)
  tab.click("Send a test letter")
}

pub fn cut_saved_text_short(tab: BrowserTab) {
  tab.store(:local, files_key, `{"files":{"junior-1":{"entr`)
}

fn label_of(tab: BrowserTab, selector: Str) -> Text {
  tab.attribute(css(selector), "aria-label") else panic("{selector} has no label")
}
