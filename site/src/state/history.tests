import random { Rng }
import test_tabs { BrowserTab, open_tab, wait }
import ../playing { cell, open_stop, postmark, rule_in_book, take_notes, write_rules }
import ../rules/mark { Mark }
import ../rules/town { Office, Seal }

with test_tabs

// Two blanks in secretary-1 that share an office, and a third that shares a seal.
table Blank | word: Str | name: Str             | neighbor: Office | other_neighbor: Office {
  first     | "Fg"      | "Fog under green"     | :clocks          | :ink
  second    | "Fy"      | "Fog under gold"      | :etiquette       | :ink
  third     | "Ag"      | "Anchors under green" | :bells           | :delays
}

// Two missing stops on one of its slips, and a third on another. No rule for a Blank reaches them.
table Gap | word: Str | slip: Int {
  early   | "4.3"     | 4
  late    | "4.6"     | 4
  apart   | "3.6"     | 3
}

type Step =
  | send(Blank, Bool)
  | reseal(Blank, Seal)
  | erase(Blank)
  | choose(Gap, Seal)
  | clear_stop(Gap)
  | clear_slip(Gap)
  | undo
  | redo
  | start_over
  | reload

// Reloading is rare, since it empties the history.
fn draw_step(edit rng: Rng) -> Step {
  blank = Blank.all[rng.below(3)]
  gap = Gap.all[rng.below(3)]
  match rng.below(28) {
    0..=3 => :send(blank, rng.below(2) == 0)
    4..=7 => :reseal(blank, Seal.all[rng.below(4)])
    8..=9 => :erase(blank)
    10..=14 => :undo
    15..=17 => :redo
    18 => :start_over
    19 => :reload
    20..=25 => :choose(gap, Seal.all[rng.below(4)])
    26 => :clear_stop(gap)
    else => :clear_slip(gap)
  }
}

// The rule in each blank, and which seals are shortlisted in each gap.
type Version { rules: [Mark; 3] = [Mark {}; 3], notes: [[Bool; 4]; 3] = [[false; 4]; 3] }

// Every version that Undo and Redo can reach, and which of them is on the desk.
type Model { versions: List<Version> = [Version {}], current: Int = 0 }

fn Model.rule(self, blank: Blank) -> Mark { @versions[@current].rules[Int(blank)] }

fn Model.change(edit self, make_change: fn(edit Version)) {
  var version = copy @versions[@current]
  make_change(edit version)
  if version == @versions[@current] { return }
  @versions.truncate(@current + 1)
  @versions.push(version)
  @current += 1
}

fn Model.write(edit self, blank: Blank, rule: Mark) {
  @change(version => version.rules[Int(blank)] = rule)
}

// Takes the step on the page, if it's on offer, and in the model.
fn Model.play(edit self, step: Step, tab: BrowserTab) {
  match step {
    :send(blank, is_other) => {
      office = if is_other { blank.other_neighbor } else { blank.neighbor }
      tab.click(cell(blank.word))
      tab.click("Send to {office.title}")
      rule = @rule(blank)
      @write(blank, Mark { ..rule, office: if rule.office == office { none } else { office } })
    }
    :reseal(blank, seal) => {
      tab.click(cell(blank.word))
      tab.click("Reseal in {seal.name}")
      rule = @rule(blank)
      @write(blank, Mark { ..rule, seal: if rule.seal == seal { none } else { seal } })
    }
    :erase(blank) => {
      tab.click(cell(blank.word))
      tab.press("delete")
      @write(blank, Mark {})
    }
    :choose(gap, seal) => {
      open_stop(tab, gap.word)
      tab.click("Shortlist {seal.name}")
      @change(version => {
        version.notes[Int(gap)][Int(seal)] = not version.notes[Int(gap)][Int(seal)]
      })
    }
    :clear_stop(gap) => {
      open_stop(tab, gap.word)
      tab.press("backspace")
      @change(version => version.notes[Int(gap)] = [false; 4])
    }
    :clear_slip(gap) => {
      open_stop(tab, gap.word)
      if tab.is_enabled("Clear slip") { tab.click("Clear slip") }
      @change(
        version => for other in Gap.all {
          if other.slip == gap.slip { version.notes[Int(other)] = [false; 4] }
        }
      )
    }
    :undo => {
      tab.press("Control+z")
      @current = max(@current - 1, 0)
    }
    :redo => {
      tab.press("Control+Shift+z")
      @current = min(@current + 1, @versions.size - 1)
    }
    :start_over => if @versions[@current] != Version {} {
      tab.click("Start over")
      tab.click("Shred them")
      @change(version => version = Version {})
    }
    :reload => {
      tab.reload()
      self = Model { versions: [@versions[@current]] }
    }
  }
}

fn Model.label(self, blank: Blank) -> Text {
  rule = @rule(blank)
  if rule == Mark {} { return "{blank.name}: blank" }
  "{blank.name}: to {rule.office?.title else "somewhere"} under {rule.seal?.name else "some seal"}"
}

fn Model.gap_label(self, gap: Gap) -> Text {
  seals = Seal.all.filter(seal => @versions[@current].notes[Int(gap)][Int(seal)])
  match seals.map(seal => seal.name) {
    [] => "missing"
    [name] => "somewhere under {name}, seal supposed"
    names => "missing, maybe {names.join(" or ")}"
  }
}

// A few long sessions cost far less than many short ones, each of which has to load the page.
test "rules, notes, Undo, Redo, Start over and reloading agree with a plain list of versions" {
  set_time_limit(2m)
  tab = open_tab("/?case=secretary-1")
  var model = Model {}, rng = random.new(each(1..=4))
  for _ in 0..140 {
    model.play(draw_step(edit rng), tab)
    for blank in Blank.all { expect rule_in_book(tab, blank.word) == model.label(blank) }

    for gap in Gap.all {
      expect tab.name_of(postmark(gap.word)).cut_text(": ").1 == model.gap_label(gap)
    }

    expect tab.is_enabled("Undo") == (model.current > 0)
    expect tab.is_enabled("Redo") == (model.current < model.versions.size - 1)
    expect tab.is_enabled("Start over") == (model.versions[model.current] != Version {})
  }
}

// All that another tab can save.
type Save = rule | erasure | shredding | undoing | note | hint

test "Undo and Redo last until another tab changes this case's rules or notes, and no longer" {
  set_time_limit(2m)
  save = each(Save.rule, Save.erasure, Save.shredding, Save.undoing, Save.note, Save.hint)
  code = each("junior-1", "junior-2")
  (tab, other) = (open_tab("/?case=junior-1"), open_tab("/?case={code}"))
  write_rules(other, "Br>Ab")
  write_rules(tab, "Ar>Bb")
  tab.click("Undo")
  match save {
    :rule => write_rules(other, "Br>C.")
    :erasure => other.click("Erase")
    :shredding => {
      other.click("Start over")
      other.click("Shred them")
    }
    :undoing => {
      write_rules(other, "Br>C. Br>.r")
      other.click("Undo")
    }
    :note => take_notes(other, "1.5=A")
    :hint => other.click("Hint")
  }

  wait(1s)
  is_untouched = code != "junior-1" or save is :hint
  expect tab.is_enabled("Undo") == is_untouched
  expect tab.is_enabled("Redo") == is_untouched
}
