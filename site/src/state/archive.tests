// Saving and loading. damage.tests has damaged records, and two_tabs.tests has a model of two tabs.
import test_tabs { BrowserTab, css, open_blank_tab, open_tab, wait }
import ../playing {
  chosen_at, damage_notice, rule_in_book, solution_without, take_notes, unsaved_warning,
  write_rules,
}
import ../rules/entries { Entry, with_rule }
import ../rules/notation { jottings, mark, stop }

with test_tabs

pub fn saved_file(tab: BrowserTab, code: Str) -> CaseFile {
  text = tab.stored(:local, files_key) else return CaseFile {}
  archive = json.try_decode<Archive>(text) else panic("the saved text is damaged")
  archive.files.get(code) else CaseFile {}
}

test "the address names the case, and work on it outlasts a reload" {
  tab = open_tab("/")
  expect tab.address() == "/?case=junior-1"
  write_rules(tab, "Ar>Bb Dr>E.")
  tab.reload()
  expect rule_in_book(tab, "Ar") == "Anchors under red: to Bells under blue"
  expect rule_in_book(tab, "Dr") == "Delays under red: to Etiquette under some seal"
}

test "the saved text keeps the form and the field names that players already have" {
  tab = open_tab("/")
  write_rules(tab, "Ar>Bb")
  take_notes(tab, "1.5=Ab")
  tab.click("Hint")
  rules = `[{"stop":{"office":"anchors","seal":"red"},"rule":{"office":"bells","seal":"blue"}}]`
  notes = `[{"place":{"slip":0,"position":4},"note":{"offices":["anchors"],"seals":["blue"]}}]`
  expect tab.stored(:local, files_key)
    == `{"files":{"junior-1":{"entries":`
      + rules
      + `,"hints_taken":1,"is_closed":false,`
      + `"hinted_at":`
      + rules
      + `,"notes":`
      + notes
      + `,"hinted_notes":`
      + notes
      + `}}}`
}

test "each case has its own work, and the page comes back to the last one" {
  tab = open_tab("/")
  write_rules(tab, "Ar>Bb")
  tab.visit("/?case=secretary-2")
  expect tab.count(css(".slip")) == 10 and tab.count(css(".rule")) == 36
  expect rule_in_book(tab, "Ar") == "Anchors under red: blank"
  tab.visit("/")
  expect tab.texts(css("#docket")) == ["Permanent Secretary, case 2"]
  expect tab.address() == "/?case=secretary-2"
}

test "an address that names no real case is explained" {
  tab = open_tab("/?case=junior-9000")
  expect tab.is_visible("There's no such case, so here is Junior Clerk, case 1.")
  expect tab.address() == "/?case=junior-1"
}

test "two tabs share their work, and each stays on its own case" {
  (first, second) = (open_tab("/"), open_tab("/"))
  third = open_tab("/?case=senior-1")
  write_rules(first, "Ar>B.")
  write_rules(third, "Cr>Bb")
  write_rules(second, "Ar>.b")
  wait(1s)
  expect rule_in_book(first, "Ar") == "Anchors under red: to Bells under blue"
  expect rule_in_book(third, "Cr") == "Clocks under red: to Bells under blue"
  expect first.texts(css("#docket")) == ["Junior Clerk, case 1"]
}

test "a hint in a tab that slept through another's work doesn't erase that work" {
  tab = open_tab("/")
  other = open_tab("/", browser: "out of earshot")
  write_rules(other, "Ar>Bb Dr>Eb")
  tab.store(:local, files_key, other.stored(:local, files_key), is_heard: false)
  tab.click("Hint")
  tab.reload()
  expect tab.texts(css("#written")) == ["2 of 14 rules written"]
}

// Every way that the page can save, and what it makes of a rule for "Ar" that it finds as "Db".
table Move    | leaves: Str | hints: Int {
  send        | "Bb"        | 0
  reseal      | "Dr"        | 0
  erase       | ".."        | 0
  undo        | "Db"        | 0
  redo        | "Db"        | 0
  shred_undo  | "Db"        | 0
  ask_hint    | "Db"        | 1
  ask_slip    | "Db"        | 1
  follow_hint | ".."        | 0
}

fn Move.make(self, tab: BrowserTab) {
  match self {
    :send => tab.click("Send to Bells")
    :reseal => tab.click("Reseal in red")
    :erase => tab.click("Erase")
    :undo => tab.click("Undo")
    :redo => tab.click("Redo")
    :shred_undo => for label in ["Start over", "Shred them", "Undo"] { tab.click(label) }
    :ask_hint => tab.click("Hint")
    :ask_slip => tab.click("Hint for slip 4")
    :follow_hint => tab.click("Erase it")
  }
}

fn archive_with(rule: Str, is_closed: Bool = true, new_hints: Int = 0) -> Archive {
  entries = with_rule([Entry { stop: stop("Hr"), rule: mark("Er") }], stop("Ar"), mark(rule))
  var file = CaseFile { entries, hints_taken: 5 + new_hints, is_closed }
  if new_hints > 0 { file.hinted_at = entries }
  Archive { files: Map.of(["junior-1"], code => (code, copy file)) }
}

test "every move builds on the newest saved work, even if this tab hasn't heard of it" {
  (move, is_closed) = (Move.all[each(0..Move.all.size)], each(false, true))
  tab = open_tab("/")
  write_rules(tab, "Ar>Dr")
  tab.click("Undo")
  if move is :follow_hint { tab.click("Hint") }
  tab.store(:local, files_key, json.encode(archive_with("Db", is_closed)), is_heard: false)
  move.make(tab)
  expect tab.stored(:local, files_key)
    == json.encode(archive_with(move.leaves, is_closed, if is_closed { 0 } else { move.hints }))
}

test "a change to notes builds on the newest saved work too" {
  (label, leaves) = each(
    ("Shortlist Ink", "1.2=B 4.3=I 1.5=EI"),
    ("Clear stop", "1.2=B 4.3=I"),
    ("Clear slip", "4.3=I"),
    ("Undo", "1.5=E 1.2=B 4.3=I"),
  )

  tab = open_tab("/")
  take_notes(tab, "1.5=A")
  var archive = archive_with("Db")
  archive.files.get_or_insert("junior-1", CaseFile {}).jottings = jottings("1.5=E 1.2=B 4.3=I")
  tab.store(:local, files_key, json.encode(archive), is_heard: false)
  tab.click(label)
  expect saved_file(tab, "junior-1")
    == CaseFile { ..archive.files["junior-1"], jottings: jottings(leaves) }
}

test "a tab catches up when it's looked at again" {
  tab = open_tab("/")
  tab.hide()
  tab.store(:local, files_key, json.encode(archive_with("Db")), is_heard: false)
  tab.show()
  expect rule_in_book(tab, "Ar") == "Anchors under red: to Delays under blue"
}

test "saved entries that break the rules are left out" {
  tab = open_blank_tab()
  tab.store(
    :local,
    files_key,
    `{"files":{"junior-1":{"entries":[`
      + `{"stop":{"office":"anchors","seal":"red"},"rule":{"office":"ink"}},`
      + `{"stop":{"office":"clocks","seal":"red"},"rule":{"office":"bells"}},`
      + `{"stop":{"office":"hats","seal":"red"},"rule":{"office":"ink"}}]}}}`,
  )
  tab.visit("/")
  expect rule_in_book(tab, "Ar") == "Anchors under red: blank"
  expect rule_in_book(tab, "Cr") == "Clocks under red: to Fog under red, printed"
  expect rule_in_book(tab, "Hr") == "Hats under red: to Ink under some seal"
  expect not tab.is_visible(damage_notice)
}

test "saved notes that aren't allowed are left out" {
  tab = open_blank_tab()
  file = CaseFile { jottings: jottings("1.1=B 1.2=r 1.5=y 1.9=A 9.1=A -3.-3=A") }
  tab.store(:local, files_key, json.encode(Archive {
    files: Map.of([file], it => ("junior-1", it)),
  }))

  tab.visit("/")
  expect tab.count(css(".supposed, .misfit")) == 0 and tab.is_disabled("Start over")
  tab.click("Hint")
  expect tab.is_visible("Tell me") and not tab.is_visible(damage_notice)
  take_notes(tab, "1.5=r")
  expect chosen_at(tab, "1.5") == "Red"
}

test "a case can still be played when nothing can be saved" {
  tab = open_tab("/")
  tab.set_storage_full(true)
  write_rules(tab, "Ar>Bb Dr>Eb")
  expect tab.texts(css("#written")) == ["2 of 14 rules written"]
}

test "work that couldn't be saved is still there when the tab is looked at again" {
  tab = open_tab("/")
  write_rules(tab, "Ar>Bb")
  tab.set_storage_full(true)
  write_rules(tab, "Dr>Eb")
  tab.hide()
  tab.show()
  expect tab.texts(css("#written")) == ["2 of 14 rules written"]
  expect tab.is_visible(unsaved_warning)
  tab.set_storage_full(false)
  write_rules(tab, "Eb>Fr")
  tab.reload()
  expect tab.texts(css("#written")) == ["3 of 14 rules written"]
}

test "a tab that couldn't save does so once there's room, though another has saved meanwhile" {
  (one, two) = (open_tab("/?case=junior-1"), open_tab("/?case=junior-2"))
  write_rules(one, "Ar>Bb")
  one.set_storage_full(true)
  write_rules(one, "Dr>Eb")
  one.set_storage_full(false)
  two.click("Hint")
  write_rules(one, "Eb>Fr")
  expect not one.is_visible(unsaved_warning)
  one.reload()
  expect rule_in_book(one, "Ar") == "Anchors under red: to Bells under blue"
  expect rule_in_book(one, "Dr") == "Delays under red: to Etiquette under blue"
  expect rule_in_book(one, "Eb") == "Etiquette under blue: to Fog under red"
  expect saved_file(one, "junior-2").hints_taken == 1
}

test "another tab's rules for the same case replace those that couldn't be saved" {
  (one, two) = (open_tab("/?case=junior-1"), open_tab("/?case=junior-1"))
  write_rules(one, "Ar>Bb")
  one.set_storage_full(true)
  write_rules(one, "Dr>Eb")
  one.set_storage_full(false)
  write_rules(two, "Hr>Er")
  write_rules(one, "Eb>Fr")
  one.reload()
  expect rule_in_book(one, "Ar") == "Anchors under red: to Bells under blue"
  expect rule_in_book(one, "Hr") == "Hats under red: to Etiquette under red"
  expect rule_in_book(one, "Eb") == "Etiquette under blue: to Fog under red"
  expect rule_in_book(one, "Dr") == "Delays under red: blank"
}

test "another tab's save replaces notes that couldn't be saved only if it changed the notes" {
  is_note = each(false, true)
  (one, two) = (open_tab("/"), open_tab("/"))
  one.set_storage_full(true)
  take_notes(one, "1.5=A")
  one.set_storage_full(false)
  if is_note { take_notes(two, "2.2=r") } else { write_rules(two, "Hr>Er") }
  take_notes(one, "4.3=I")
  one.reload()
  expect ["1.5", "2.2", "4.3"].map(word => chosen_at(one, word))
    == if is_note { ["", "Red", "Ink"] } else { ["Anchors", "", "Ink"] }
  expect rule_in_book(one, "Hr")
    == if is_note { "Hats under red: blank" } else { "Hats under red: to Etiquette under red" }
}

test "the next move saves a closed stamp that couldn't be saved, even if it's on another case" {
  (one, two) = (open_tab("/"), open_tab("/"))
  write_rules(one, solution_without("Ib"))
  one.set_storage_full(true)
  write_rules(one, "Ib>Hr")
  one.set_storage_full(false)
  write_rules(two, "Ar>D.")
  one.click(css("#docket"))
  one.click("Case 2")
  write_rules(one, "Ar>B.")
  two.reload()
  expect saved_file(two, "junior-1").is_closed
  expect rule_in_book(two, "Ar") == "Anchors under red: to Delays under blue"
}

test "work that couldn't be saved is added to saves that this tab hasn't heard of" {
  tab = open_tab("/")
  tab.set_storage_full(true)
  write_rules(tab, "Dr>Eb")
  tab.set_storage_full(false)
  tab.store(
    :local,
    files_key,
    `{"files":{"junior-1":{"hints_taken":2},"junior-2":{"is_closed":true}}}`,
    is_heard: false,
  )
  write_rules(tab, "Eb>Fr")
  tab.reload()
  expect tab.texts(css("#written")) == ["2 of 14 rules written"]
  expect saved_file(tab, "junior-1").hints_taken == 2 and saved_file(tab, "junior-2").is_closed
}

test "work that couldn't be saved outlasts making room by clearing the saved work" {
  tab = open_tab("/")
  write_rules(tab, "Ar>Bb")
  tab.set_storage_full(true)
  write_rules(tab, "Dr>Eb")
  tab.set_storage_full(false)
  tab.store(:local, files_key, none)
  write_rules(tab, "Eb>F.")
  tab.reload()
  expect tab.texts(css("#written")) == ["2 of 14 rules written"]
}
