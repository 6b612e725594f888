import random { Rng }
import test_tabs { BrowserTab, open_tab, wait }
import ../playing { cell, rule_in_book, write_rules }

with test_tabs

// Two blanks in secretary-1 that share an office, and a third that shares a seal.
table Blank | word: Str | name: Str             | neighbor: Office | other_neighbor: Office {
  first     | "Fg"      | "Fog under green"     | :clocks          | :ink
  second    | "Fy"      | "Fog under gold"      | :etiquette       | :ink
  third     | "Ag"      | "Anchors under green" | :bells           | :delays
}

type Step =
  | send(Blank, Bool)
  | reseal(Blank, Seal)
  | erase(Blank)
  | undo
  | redo
  | start_over
  | reload

// Reloading is rare, since it empties the history.
fn draw_step(edit rng: Rng) -> Step {
  blank = Blank.all[rng.below(3)]
  match rng.below(20) {
    0..=3 => :send(blank, rng.below(2) == 0)
    4..=7 => :reseal(blank, Seal.all[rng.below(4)])
    8..=9 => :erase(blank)
    10..=14 => :undo
    15..=17 => :redo
    18 => :start_over
    else => :reload
  }
}

// Every version of the blanks that Undo and Redo can reach, and which of them is on the desk.
type Model { versions: List<[Mark; 3]> = [[Mark {}; 3]], current: Int = 0 }

fn Model.rule(self, blank: Blank) -> Mark { @versions[@current][Int(blank)] }

fn Model.add_version(edit self, rules: [Mark; 3]) {
  @versions.truncate(@current + 1)
  @versions.push(rules)
  @current += 1
}

fn Model.write(edit self, blank: Blank, rule: Mark) {
  var rules = copy @versions[@current]
  rules[Int(blank)] = rule
  if rule != @rule(blank) { @add_version(rules) }
}

// Takes the step on the page, if it's on offer, and in the model.
fn Model.play(edit self, step: Step, tab: BrowserTab) {
  match step {
    :send(blank, is_other) => {
      office = if is_other { blank.other_neighbor } else { blank.neighbor }
      tab.click(cell(blank.word))
      tab.click("Send to {office.title}")
      rule = @rule(blank)
      @write(blank, Mark { ..rule, office: if rule.office == office { none } else { office } })
    }
    :reseal(blank, seal) => {
      tab.click(cell(blank.word))
      tab.click("Reseal in {seal.name}")
      rule = @rule(blank)
      @write(blank, Mark { ..rule, seal: if rule.seal == seal { none } else { seal } })
    }
    :erase(blank) => {
      tab.click(cell(blank.word))
      tab.press("delete")
      @write(blank, Mark {})
    }
    :undo => {
      tab.press("Control+z")
      @current = max(@current - 1, 0)
    }
    :redo => {
      tab.press("Control+Shift+z")
      @current = min(@current + 1, @versions.size - 1)
    }
    :start_over => if Blank.all.any(blank => @rule(blank) != Mark {}) {
      tab.click("Start over")
      tab.click("Shred them")
      @add_version([Mark {}; 3])
    }
    :reload => {
      tab.reload()
      self = Model { versions: [@versions[@current]] }
    }
  }
}

fn Model.label(self, blank: Blank) -> Text {
  rule = @rule(blank)
  if rule == Mark {} { return "{blank.name}: blank" }
  "{blank.name}: to {rule.office?.title else "somewhere"} under {rule.seal?.name else "some seal"}"
}

// A few long sessions cost far less than many short ones, each of which has to load the page.
test "writing, Undo, Redo, Start over and reloading agree with a plain list of versions" {
  set_time_limit(2m)
  tab = open_tab("/?case=secretary-1")
  var model = Model {}, rng = random.new(each(1..=4))
  for _ in 0..100 {
    model.play(draw_step(edit rng), tab)
    for blank in Blank.all { expect rule_in_book(tab, blank.word) == model.label(blank) }

    expect tab.is_enabled("Undo") == (model.current > 0)
    expect tab.is_enabled("Redo") == (model.current < model.versions.size - 1)
    expect tab.is_enabled("Start over") == Blank.all.any(blank => model.rule(blank) != Mark {})
  }
}

// All that another tab can save.
type Save = rule | erasure | shredding | undoing | hint

test "Undo and Redo last until another tab changes this case's rules, and no longer" {
  set_time_limit(2m)
  save = each(Save.rule, Save.erasure, Save.shredding, Save.undoing, Save.hint)
  code = each("junior-1", "junior-2")
  (tab, other) = (open_tab("/?case=junior-1"), open_tab("/?case={code}"))
  write_rules(other, "Br>Ab")
  write_rules(tab, "Ar>Bb")
  tab.click("Undo")
  match save {
    :rule => write_rules(other, "Br>C.")
    :erasure => other.click("Erase")
    :shredding => {
      other.click("Start over")
      other.click("Shred them")
    }
    :undoing => {
      write_rules(other, "Br>C. Br>.r")
      other.click("Undo")
    }
    :hint => other.click("Hint")
  }

  wait(1s)
  are_rules_untouched = code != "junior-1" or save is :hint
  expect tab.is_enabled("Undo") == are_rules_untouched
  expect tab.is_enabled("Redo") == are_rules_untouched
}
