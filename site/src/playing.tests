// Plays the page and reads it back, for the page tests.
import test_tabs { BrowserTab, css }
import ./rules/notation { mark, stop }
import ./rules/town { Office }

// The first case's solution, but for the rule "Ib>Hr".
pub const all_but_one_rule =
  "Ar>Bb Ab>Db Br>Ab Bb>Cb Dr>Eb Db>Ar Eb>Fr Fb>Ib Gr>Hb Gb>Dr Hr>Er Hb>Ib Ir>Fb"

pub fn stops_on_slip(tab: BrowserTab, number: Int) -> List<Text> {
  List.filled_by(
    tab.count(css("#slip-{number} .postmark")),
    position => label_of(tab, "#slip-{number} .stop:nth-child({position + 1}) .postmark"),
  )
}

pub fn cell(word: Str) -> Text { css("#rule-{stop(word).office.name}-{stop(word).seal.name}") }

pub fn rule_in_book(tab: BrowserTab, word: Str) -> Text {
  tab.attribute(cell(word), "aria-label") else panic("{word} has no label")
}

// Enters rules such as "Ar>Bb Bb>C." with the pointer.
pub fn write_rules(tab: BrowserTab, rules: Str) {
  for rule in rules.words() {
    (from, some(to)) = rule.cut('>') else panic("{rule} isn't a rule")
    tab.click(cell(from))
    if mark(to).office is some(office) { tab.click("Send to {office.title}") }
    if mark(to).seal is some(seal) { tab.click("Reseal in {seal.name}") }
  }
}

pub fn send_test_letter(tab: BrowserTab, from: Str, to: Office) {
  tab.type("From", stop(from).office.title)
  tab.type("Seal", stop(from).seal.title)
  tab.type("To", to.title)
  tab.click("Send a test letter")
}

fn label_of(tab: BrowserTab, selector: Str) -> Text {
  tab.attribute(css(selector), "aria-label") else panic("{selector} has no label")
}
