import random { Rng }
import test_tabs { BrowserTab, css, open_blank_tab, open_tab, wait }
import ../playing {
  cell, chosen_at, damage_notice, postmark, rule_in_book, solution, solution_without, take_notes,
  unsaved_warning, write_rules,
}
import ../rules/entries { Entry, with_rule }
import ../rules/notation { jottings, mark, stop }
import ../rules/note { Jotting }
import ../rules/town { Office, Seal }

with test_tabs

fn saved_file(tab: BrowserTab, code: Str) -> CaseFile {
  text = tab.stored(:local, files_key) else return CaseFile {}
  archive = json.try_decode<Archive>(text) else panic("the saved text is damaged")
  archive.files.get(code) else CaseFile {}
}

test "the address names the case, and work on it outlasts a reload" {
  tab = open_tab("/")
  expect tab.address() == "/?case=junior-1"
  write_rules(tab, "Ar>Bb Dr>E.")
  tab.reload()
  expect rule_in_book(tab, "Ar") == "Anchors under red: to Bells under blue"
  expect rule_in_book(tab, "Dr") == "Delays under red: to Etiquette under some seal"
}

test "each case has its own work, and the page comes back to the last one" {
  tab = open_tab("/")
  write_rules(tab, "Ar>Bb")
  tab.visit("/?case=secretary-2")
  expect tab.count(css(".slip")) == 10 and tab.count(css(".rule")) == 36
  expect rule_in_book(tab, "Ar") == "Anchors under red: blank"
  tab.visit("/")
  expect tab.texts(css("#docket")) == ["Permanent Secretary, case 2"]
  expect tab.address() == "/?case=secretary-2"
}

test "an address that names no real case is explained" {
  tab = open_tab("/?case=junior-9000")
  expect tab.is_visible("There's no such case, so here is Junior Clerk, case 1.")
  expect tab.address() == "/?case=junior-1"
}

test "two tabs share their work, and each stays on its own case" {
  (first, second) = (open_tab("/"), open_tab("/"))
  third = open_tab("/?case=senior-1")
  write_rules(first, "Ar>B.")
  write_rules(third, "Cr>Bb")
  write_rules(second, "Ar>.b")
  wait(1s)
  expect rule_in_book(first, "Ar") == "Anchors under red: to Bells under blue"
  expect rule_in_book(third, "Cr") == "Clocks under red: to Bells under blue"
  expect first.texts(css("#docket")) == ["Junior Clerk, case 1"]
}

test "a hint in a tab that slept through another's work doesn't erase that work" {
  tab = open_tab("/")
  other = open_tab("/", browser: "out of earshot")
  write_rules(other, "Ar>Bb Dr>Eb")
  tab.store(:local, files_key, other.stored(:local, files_key), is_heard: false)
  tab.click("Hint")
  tab.reload()
  expect tab.texts(css("#written")) == ["2 of 14 rules written"]
}

// Every way that the page can save, and what it makes of a rule for "Ar" that it finds as "Db".
table Move    | leaves: Str | hints: Int {
  send        | "Bb"        | 0
  reseal      | "Dr"        | 0
  erase       | ".."        | 0
  undo        | "Db"        | 0
  redo        | "Db"        | 0
  shred_undo  | "Db"        | 0
  ask_hint    | "Db"        | 1
  ask_slip    | "Db"        | 1
  follow_hint | ".."        | 0
}

fn Move.make(self, tab: BrowserTab) {
  match self {
    :send => tab.click("Send to Bells")
    :reseal => tab.click("Reseal in red")
    :erase => tab.click("Erase")
    :undo => tab.click("Undo")
    :redo => tab.click("Redo")
    :shred_undo => for label in ["Start over", "Shred them", "Undo"] { tab.click(label) }
    :ask_hint => tab.click("Hint")
    :ask_slip => tab.click("Hint for slip 4")
    :follow_hint => tab.click("Erase it")
  }
}

fn archive_with(rule: Str, is_closed: Bool = true, new_hints: Int = 0) -> Archive {
  entries = with_rule([Entry { stop: stop("Hr"), rule: mark("Er") }], stop("Ar"), mark(rule))
  var file = CaseFile { entries, hints_taken: 5 + new_hints, is_closed }
  if new_hints > 0 { file.hinted_at = entries }
  Archive { files: Map.of(["junior-1"], code => (code, copy file)) }
}

test "every move builds on the newest saved work, even if this tab hasn't heard of it" {
  (move, is_closed) = (Move.all[each(0..Move.all.size)], each(false, true))
  tab = open_tab("/")
  write_rules(tab, "Ar>Dr")
  tab.click("Undo")
  if move is :follow_hint { tab.click("Hint") }
  tab.store(:local, files_key, json.encode(archive_with("Db", is_closed)), is_heard: false)
  move.make(tab)
  expect tab.stored(:local, files_key)
    == json.encode(archive_with(move.leaves, is_closed, if is_closed { 0 } else { move.hints }))
}

test "a change to notes builds on the newest saved work too" {
  (label, leaves) = each(
    ("Shortlist Ink", "1.2=B 4.3=I 1.5=EI"),
    ("Clear stop", "1.2=B 4.3=I"),
    ("Clear slip", "4.3=I"),
    ("Undo", "1.5=E 1.2=B 4.3=I"),
  )

  tab = open_tab("/")
  take_notes(tab, "1.5=A")
  var archive = archive_with("Db")
  archive.files.get_or_insert("junior-1", CaseFile {}).notes = jottings("1.5=E 1.2=B 4.3=I")
  tab.store(:local, files_key, json.encode(archive), is_heard: false)
  tab.click(label)
  expect saved_file(tab, "junior-1")
    == CaseFile { ..archive.files["junior-1"], notes: jottings(leaves) }
}

test "a tab catches up when it's looked at again" {
  tab = open_tab("/")
  tab.hide()
  tab.store(:local, files_key, json.encode(archive_with("Db")), is_heard: false)
  tab.show()
  expect rule_in_book(tab, "Ar") == "Anchors under red: to Delays under blue"
}

test "saved entries that break the rules are left out" {
  tab = open_blank_tab()
  tab.store(
    :local,
    files_key,
    `{"files":{"junior-1":{"entries":[`
      + `{"stop":{"office":"anchors","seal":"red"},"rule":{"office":"ink"}},`
      + `{"stop":{"office":"clocks","seal":"red"},"rule":{"office":"bells"}},`
      + `{"stop":{"office":"hats","seal":"red"},"rule":{"office":"ink"}}]}}}`,
  )
  tab.visit("/")
  expect rule_in_book(tab, "Ar") == "Anchors under red: blank"
  expect rule_in_book(tab, "Cr") == "Clocks under red: to Fog under red, printed"
  expect rule_in_book(tab, "Hr") == "Hats under red: to Ink under some seal"
  expect not tab.is_visible(damage_notice)
}

test "saved notes that aren't allowed are left out" {
  tab = open_blank_tab()
  file = CaseFile { notes: jottings("1.1=B 1.2=r 1.5=y 1.9=A 9.1=A -3.-3=A") }
  tab.store(:local, files_key, json.encode(Archive {
    files: Map.of([file], it => ("junior-1", it)),
  }))

  tab.visit("/")
  expect tab.count(css(".supposed, .misfit")) == 0 and tab.is_disabled("Start over")
  tab.click("Hint")
  expect tab.is_visible("Tell me") and not tab.is_visible(damage_notice)
  take_notes(tab, "1.5=r")
  expect chosen_at(tab, "1.5") == "Red"
}

test "a case can still be played when nothing can be saved" {
  tab = open_tab("/")
  tab.set_storage_full(true)
  write_rules(tab, "Ar>Bb Dr>Eb")
  expect tab.texts(css("#written")) == ["2 of 14 rules written"]
}

test "work that couldn't be saved is still there when the tab is looked at again" {
  tab = open_tab("/")
  write_rules(tab, "Ar>Bb")
  tab.set_storage_full(true)
  write_rules(tab, "Dr>Eb")
  tab.hide()
  tab.show()
  expect tab.texts(css("#written")) == ["2 of 14 rules written"]
  expect tab.is_visible(unsaved_warning)
  tab.set_storage_full(false)
  write_rules(tab, "Eb>Fr")
  tab.reload()
  expect tab.texts(css("#written")) == ["3 of 14 rules written"]
}

test "a tab that couldn't save does so once there's room, though another has saved meanwhile" {
  (one, two) = (open_tab("/?case=junior-1"), open_tab("/?case=junior-2"))
  write_rules(one, "Ar>Bb")
  one.set_storage_full(true)
  write_rules(one, "Dr>Eb")
  one.set_storage_full(false)
  two.click("Hint")
  write_rules(one, "Eb>Fr")
  expect not one.is_visible(unsaved_warning)
  one.reload()
  expect rule_in_book(one, "Ar") == "Anchors under red: to Bells under blue"
  expect rule_in_book(one, "Dr") == "Delays under red: to Etiquette under blue"
  expect rule_in_book(one, "Eb") == "Etiquette under blue: to Fog under red"
  expect saved_file(one, "junior-2").hints_taken == 1
}

test "another tab's rules for the same case replace those that couldn't be saved" {
  (one, two) = (open_tab("/?case=junior-1"), open_tab("/?case=junior-1"))
  write_rules(one, "Ar>Bb")
  one.set_storage_full(true)
  write_rules(one, "Dr>Eb")
  one.set_storage_full(false)
  write_rules(two, "Hr>Er")
  write_rules(one, "Eb>Fr")
  one.reload()
  expect rule_in_book(one, "Ar") == "Anchors under red: to Bells under blue"
  expect rule_in_book(one, "Hr") == "Hats under red: to Etiquette under red"
  expect rule_in_book(one, "Eb") == "Etiquette under blue: to Fog under red"
  expect rule_in_book(one, "Dr") == "Delays under red: blank"
}

test "another tab's save replaces notes that couldn't be saved only if it changed the notes" {
  is_note = each(false, true)
  (one, two) = (open_tab("/"), open_tab("/"))
  one.set_storage_full(true)
  take_notes(one, "1.5=A")
  one.set_storage_full(false)
  if is_note { take_notes(two, "2.2=r") } else { write_rules(two, "Hr>Er") }
  take_notes(one, "4.3=I")
  one.reload()
  expect ["1.5", "2.2", "4.3"].map(word => chosen_at(one, word))
    == if is_note { ["", "Red", "Ink"] } else { ["Anchors", "", "Ink"] }
  expect rule_in_book(one, "Hr")
    == if is_note { "Hats under red: blank" } else { "Hats under red: to Etiquette under red" }
}

// A model of two tabs that work on junior-1 and junior-2, where they only choose these rules'
// seals, and shortlist these ministries at slip 1, stop 5. The first ministry is right in the first
// case, and the second in the second.
const blanks: List<Text> = ["Ar", "Br"]
const right_seals: [[Seal; 2]; 2] = [[:blue, :blue], [:red, :blue]]
const suspects: [Office; 2] = [:anchors, :etiquette]

type Seals = [Seal?; 2]
type Listed = [Bool; 2]
type Asked { seals: Seals, listed: Listed }

type Work {
  seals: Seals = [none, none],
  listed: Listed = [false, false],
  hints: Int = 0,
  hinted_at: Asked? = none,
}

type UnsavedWork {
  seals: Seals? = none,
  listed: Listed? = none,
  hints: Int = 0,
  hinted_at: Asked? = none,
}

fn Asked.is_about_notes(self, case: Int) -> Bool {
  [0, 1].all(blank => @seals[blank] is none or @seals[blank] == right_seals[case][blank])
    and @listed[1 - case]
    and not @listed[case]
}

fn Asked.is_free_after(self, last: Asked?, case: Int) -> Bool {
  last == self or (last?.seals == @seals and not @is_about_notes(case))
}

type TabModel { open: Int = 0, unsaved: [UnsavedWork; 2] = [UnsavedWork {}; 2] }

type BrowserModel {
  saved: [Work; 2] = [Work {}; 2],
  tabs: [TabModel; 2] = [TabModel {}; 2],
  is_full: Bool = false,
}

fn BrowserModel.seen_in(self, who: Int, case: Int) -> Work {
  own = @tabs[who].unsaved[case]
  Work {
    seals: own.seals else @saved[case].seals,
    listed: own.listed else @saved[case].listed,
    hints: @saved[case].hints + own.hints,
    hinted_at: if own.hinted_at is none { @saved[case].hinted_at } else { own.hinted_at },
  }
}

// If there's room, a move saves all of its tab's work. Different rules replace the other tab's, as
// do different notes, and a hint that both have just counted is counted once.
fn BrowserModel.save(edit self, who: Int) {
  if @is_full { return }
  for case in 0..2 {
    work = @seen_in(who, case)
    edit other = @tabs[1 - who].unsaved[case]
    if work.seals != @saved[case].seals { other.seals = none }
    if work.listed != @saved[case].listed { other.listed = none }
    if work.hints > @saved[case].hints {
      if (work.hinted_at, other.hinted_at) is (some(first), some(second))
          and first.is_free_after(second, case)
          and second.is_free_after(first, case) {
        other.hints -= 1
      }

      standing = Asked { seals: other.seals else work.seals, listed: other.listed else work.listed }
      if other.hinted_at?.seals != standing.seals or work.hinted_at == standing {
        other.hinted_at = none
      }
    }

    @saved[case] = work
    @tabs[who].unsaved[case] = UnsavedWork {}
  }
}

fn BrowserModel.play(edit self, edit rng: Rng, tabs: [BrowserTab]) {
  who = rng.below(2)
  (tab, case) = (tabs[who], @tabs[who].open)
  step = rng.below(26)
  match step {
    0..=7 => {
      (blank, seal) = (rng.below(2), Seal.all[rng.below(2)])
      tab.click(cell(blanks[blank]))
      tab.click("Reseal in {seal.name}")
      var seals = @seen_in(who, case).seals
      seals[blank] = if seals[blank] == seal { none } else { seal }
      @tabs[who].unsaved[case].seals = seals
      @save(who)
    }
    8..=12 => {
      // A slip's hint is counted as Hint's is. These rules never stamp slip 2.
      tab.click(if step <= 10 { "Hint" } else { "Hint for slip 2" })
      tab.click("Dismiss the hint")
      work = @seen_in(who, case)
      asked = Asked { seals: work.seals, listed: work.listed }
      if not asked.is_free_after(work.hinted_at, case) {
        @tabs[who].unsaved[case].hints += 1
        @tabs[who].unsaved[case].hinted_at = asked
      }

      @save(who)
    }
    13..=16 => {
      @is_full = not @is_full
      for either in tabs { either.set_storage_full(@is_full) }
    }
    17..=18 => {
      tab.click(css("#docket"))
      tab.click(css(".folder:nth-child({2 - case})"))
      @tabs[who].open = 1 - case
    }
    19..=24 => {
      suspect = rng.below(2)
      take_notes(tab, "1.5={suspects[suspect].initial}")
      var listed = @seen_in(who, case).listed
      listed[suspect] = not listed[suspect]
      @tabs[who].unsaved[case].listed = listed
      @save(who)
    }
    else => {
      tab.reload()
      @tabs[who] = TabModel { open: case }
    }
  }
}

fn seals_shown(tab: BrowserTab) -> Seals {
  shown = blanks.map(word => {
    Seal.all.first_where(seal => rule_in_book(tab, word).ends_with("somewhere under {seal.name}"))
  })

  [shown[0], shown[1]]
}

fn seals_in(entries: [Entry]) -> Seals {
  seals = blanks.map(word => entries.first_where(entry => entry.stop == stop(word))?.rule.seal)
  [seals[0], seals[1]]
}

fn listed_shown(tab: BrowserTab) -> Listed {
  label = tab.name_of(postmark("1.5"))
  [label.contains(suspects[0].title), label.contains(suspects[1].title)]
}

fn listed_in(notes: [Jotting]) -> Listed {
  offices = notes.flat_map(jotting => jotting.note.offices)
  [offices.has(suspects[0]), offices.has(suspects[1])]
}

fn work_saved(tab: BrowserTab, case: Int) -> Work {
  file = saved_file(tab, "junior-{case + 1}")
  Work {
    seals: seals_in(file.entries),
    listed: listed_in(file.notes),
    hints: file.hints_taken,
    hinted_at: file.hinted_at.map(entries => Asked {
      seals: seals_in(entries),
      listed: listed_in(file.hinted_notes),
    }),
  }
}

test "two tabs show and save what a plain model does, as storage fills up and empties" {
  set_time_limit(2m)
  tabs = [open_tab("/?case=junior-1"), open_tab("/?case=junior-1")]
  var model = BrowserModel {}, rng = random.new(each(1..=4))
  for _ in 0..130 {
    model.play(edit rng, tabs)
    wait(1s)
    for case in 0..2 { expect work_saved(tabs[0], case) == model.saved[case] }

    for who, tab in tabs {
      work = model.seen_in(who, model.tabs[who].open)
      expect seals_shown(tab) == work.seals and listed_shown(tab) == work.listed

      // A tab warns whenever a reload would lose something, and that can't be dismissed.
      expect not tab.is_visible("Dismiss")
      if [0, 1].any(case => model.seen_in(who, case) != model.saved[case]) {
        expect tab.is_visible(unsaved_warning)
      } else if model.tabs[who].unsaved.all(own => own == UnsavedWork {}) {
        expect not tab.is_visible(unsaved_warning)
      }
    }
  }
}

test "the next move saves a closed stamp that couldn't be saved, even if it's on another case" {
  (one, two) = (open_tab("/"), open_tab("/"))
  write_rules(one, solution_without("Ib"))
  one.set_storage_full(true)
  write_rules(one, "Ib>Hr")
  one.set_storage_full(false)
  write_rules(two, "Ar>D.")
  one.click(css("#docket"))
  one.click("Case 2")
  write_rules(one, "Ar>B.")
  two.reload()
  expect saved_file(two, "junior-1").is_closed
  expect rule_in_book(two, "Ar") == "Anchors under red: to Delays under blue"
}

test "work that couldn't be saved is added to saves that this tab hasn't heard of" {
  tab = open_tab("/")
  tab.set_storage_full(true)
  write_rules(tab, "Dr>Eb")
  tab.set_storage_full(false)
  tab.store(
    :local,
    files_key,
    `{"files":{"junior-1":{"hints_taken":2},"junior-2":{"is_closed":true}}}`,
    is_heard: false,
  )
  write_rules(tab, "Eb>Fr")
  tab.reload()
  expect tab.texts(css("#written")) == ["2 of 14 rules written"]
  expect saved_file(tab, "junior-1").hints_taken == 2 and saved_file(tab, "junior-2").is_closed
}

test "work that couldn't be saved outlasts making room by clearing the saved work" {
  tab = open_tab("/")
  write_rules(tab, "Ar>Bb")
  tab.set_storage_full(true)
  write_rules(tab, "Dr>Eb")
  tab.set_storage_full(false)
  tab.store(:local, files_key, none)
  write_rules(tab, "Eb>F.")
  tab.reload()
  expect tab.texts(css("#written")) == ["2 of 14 rules written"]
}

const aside_key = "nine-ministries.files.unread"

fn stored_text(tab: BrowserTab) -> Text {
  tab.stored(:local, files_key) else panic("nothing is saved")
}

test "one damaged case opens as new, and the others are as they were" {
  tab = open_tab("/")
  write_rules(tab, solution)
  tab.click("On to case 2")
  for label in ["Hint", "Tell me", "Write it in"] { tab.click(label) }

  damaged = stored_text(tab).replace(`"hints_taken":1`, `"hints_taken":"one"`)
  tab.store(:local, files_key, damaged)
  tab.visit("/?case=junior-1")
  expect tab.is_visible("Case closed") and tab.is_visible("Solved without a single hint.")
  expect tab.is_visible(damage_notice)
  tab.click("On to case 2")
  expect tab.count(css(".rule:not(.printed) .destination")) == 0
  write_rules(tab, "Ar>Bb")
  tab.reload()
  expect rule_in_book(tab, "Ar") == "Anchors under red: to Bells under blue"
  expect not tab.is_visible(damage_notice)
  expect tab.stored(:local, aside_key) == damaged
  tab.visit("/?case=junior-1")
  expect tab.is_visible("Case closed")
}

test "one damaged case costs no other its notes" {
  tab = open_tab("/?case=junior-2")
  take_notes(tab, "1.5=E")
  tab.visit("/?case=junior-1")
  take_notes(tab, "1.5=A")
  tab.store(:local, files_key, stored_text(tab).replace("etiquette", "zeppelins"))
  tab.reload()
  expect tab.is_visible(damage_notice) and chosen_at(tab, "1.5") == "Anchors"
}

test "a saved text that's cut short is reported, and a first visit reports nothing" {
  tab = open_tab("/")
  expect not tab.is_visible(damage_notice)
  write_rules(tab, "Ar>Bb")
  tab.store(:local, files_key, stored_text(tab)[..40])
  tab.reload()
  expect tab.is_visible(damage_notice)
  expect tab.texts(css("#written")) == ["0 of 14 rules written"]
}

// Every part of a record can be wrong, in its kind, its range or its names.
const damaged_records: List<Text> = [
  `null`,
  `7`,
  `"closed"`,
  `[]`,
  `{"hints_taken":-1}`,
  `{"hints_taken":1.5}`,
  `{"hints_taken":1e99}`,
  `{"hints_taken":1,"hints_taken":2}`,
  `{"is_closed":"yes"}`,
  `{"entries":{}}`,
  `{"entries":[null]}`,
  `{"entries":[{"rule":{}}]}`,
  `{"entries":[{"stop":{"office":"anchors"},"rule":{}}]}`,
  `{"entries":[{"stop":{"office":"zeppelins","seal":"red"},"rule":{}}]}`,
  `{"entries":[{"stop":{"office":"anchors","seal":"red"},"rule":{"seal":3}}]}`,
  `{"notes":7}`,
  `{"notes":[{"place":{"slip":0},"note":{}}]}`,
  `{"notes":[{"place":{"slip":0,"position":4},"note":{"offices":["zeppelins"]}}]}`,
  `{"entries":` + "[".repeat(500) + "]".repeat(500) + `}`,
]

fn sound_file(number: Int) -> CaseFile {
  entries = [Entry { stop: stop("Ar"), rule: mark("Bb") }]
  CaseFile { entries, hints_taken: number, is_closed: number != 2 }
}

// The same, as the first release saved it.
fn sound_record(number: Int) -> Text {
  `{"entries":[{"stop":{"office":"anchors","seal":"red"},"rule":{"office":"bells","seal":"blue"}}],`
    + "\"hints_taken\":{number},\"is_closed\":{number != 2}\}"
}

// The first three cases, with this record in place of one of them.
fn text_with(record: Str, damaged_case: Int) -> Text {
  members = [1, 2, 3].map(number => {
    "\"junior-{number}\": {if number == damaged_case { record } else { sound_record(number) }}"
  })

  `{"files": {` + members.join(", ") + `}}`
}

// The ways that a tab can come upon damage, and then save.
type Meeting = on_loading | heard | unheard | with_no_room | with_unsaved_work

// Writes a rule in junior-2, in a tab whose three sound records have become the damaged text.
fn Meeting.write_over(self, damaged: Str) -> BrowserTab {
  tab = open_tab("/?case=junior-2")
  tab.store(:local, files_key, text_with(sound_record(1), 1))
  if self is :with_unsaved_work {
    tab.set_storage_full(true)
    write_rules(tab, "Br>C.")
    tab.set_storage_full(false)
  }

  tab.store(:local, files_key, damaged, is_heard: self is not :unheard)
  if self is :on_loading { tab.reload() }
  if self is :with_no_room {
    tab.set_storage_full(true)
    write_rules(tab, "Br>C.")
    expect stored_text(tab) == damaged
    tab.set_storage_full(false)
  }

  write_rules(tab, if self is :with_unsaved_work | :with_no_room { "Br>.b" } else { "Br>Cb" })
  tab
}

fn expect_set_aside(tab: BrowserTab, damaged: Str) {
  expect tab.is_visible(damage_notice) and tab.count(css("#warnings p")) == 1
  expect tab.stored(:local, aside_key) == damaged
  tab.reload()
  expect not tab.is_visible(damage_notice)
  expect rule_in_book(tab, "Br") == "Bells under red: to Clocks under blue"
}

test "whatever is wrong with one record, and however a tab meets it, only that case starts anew" {
  set_time_limit(2m)

  // Each kind of damage is met in one way and at one place, which go round at different rates.
  turn = each(0..damaged_records.size)
  (meeting, damaged_case) = (Meeting.all[turn % Meeting.all.size], turn % 3 + 1)
  damaged = text_with(damaged_records[turn], damaged_case)
  tab = meeting.write_over(damaged)
  expect_set_aside(tab, damaged)
  for number in [1, 3] {
    expect saved_file(tab, "junior-{number}")
      == if number == damaged_case { CaseFile {} } else { sound_file(number) }
  }

  // A file with unsaved work is whole in its tab, whatever has become of its record.
  is_new = damaged_case == 2 and meeting is not :with_unsaved_work
  expect saved_file(tab, "junior-2").hints_taken == if is_new { 0 } else { 2 }
}

test "a text that can't be read as a whole starts every case anew, however a tab meets it" {
  set_time_limit(2m)
  meeting = Meeting.all[each(0..Meeting.all.size)]
  whole = text_with(`{}`, 2)
  damaged = each("", `{"files":[]}`, whole[..whole.size - 1])
  tab = meeting.write_over(damaged)
  expect_set_aside(tab, damaged)
  expect saved_file(tab, "junior-1") == CaseFile {} and saved_file(tab, "junior-3") == CaseFile {}
}

test "a record whose code has become another's costs no third case its work" {
  tab = Meeting.on_loading.write_over(text_with("7", 1).replace("junior-1", "junior-2"))
  expect saved_file(tab, "junior-3") == sound_file(3)
}

test "the notice stays until it's dismissed, and later damage doesn't replace what was set aside" {
  (first, second) = (text_with("1", 2), text_with("2", 3))
  tab = Meeting.on_loading.write_over(first)
  tab.click(css("#docket"))
  tab.click("Case 4")
  wait(10m)
  expect tab.is_visible(damage_notice)
  tab.click("Dismiss")
  tab.hide()
  tab.show()
  wait(1s)
  expect not tab.is_visible(damage_notice)
  tab.store(:local, files_key, second)
  expect tab.is_visible(damage_notice)
  tab.click("Hint")
  expect tab.stored(:local, aside_key) == first and tab.stored(:local, "{aside_key}.2") == second
}
