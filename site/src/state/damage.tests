// Saved work that can't be read is reported and set aside, and costs no other case its work.
import test_tabs { BrowserTab, css, open_tab, wait }
import ../playing {
  chosen_at, damage_notice, files_key, rule_in_book, solution, take_notes, write_rules,
}
import ../rules/case_file { CaseFile }
import ../rules/entries { Entry }
import ../rules/notation { mark, stop }
import ./archive { saved_file }

with test_tabs

const aside_key = "nine-ministries.files.unread"

fn stored_text(tab: BrowserTab) -> Text {
  tab.stored(:local, files_key) else panic("nothing is saved")
}

test "one damaged case opens as new, and the others are as they were" {
  tab = open_tab("/")
  write_rules(tab, solution)
  tab.click("On to case 2")
  for label in ["Hint", "Tell me", "Write it in"] { tab.click(label) }

  damaged = stored_text(tab).replace(`"hints_taken":1`, `"hints_taken":"one"`)
  tab.store(:local, files_key, damaged)
  tab.visit("/?case=junior-1")
  expect tab.is_visible("Case closed") and tab.is_visible("Solved without a single hint.")
  expect tab.is_visible(damage_notice)
  tab.click("On to case 2")
  expect tab.count(css(".rule:not(.printed) .destination")) == 0
  write_rules(tab, "Ar>Bb")
  tab.reload()
  expect rule_in_book(tab, "Ar") == "Anchors under red: to Bells under blue"
  expect not tab.is_visible(damage_notice)
  expect tab.stored(:local, aside_key) == damaged
  tab.visit("/?case=junior-1")
  expect tab.is_visible("Case closed")
}

test "one damaged case costs no other its notes" {
  tab = open_tab("/?case=junior-2")
  take_notes(tab, "1.5=E")
  tab.visit("/?case=junior-1")
  take_notes(tab, "1.5=A")
  tab.store(:local, files_key, stored_text(tab).replace("etiquette", "zeppelins"))
  tab.reload()
  expect tab.is_visible(damage_notice) and chosen_at(tab, "1.5") == "Anchors"
}

test "a saved text that's cut short is reported, and a first visit reports nothing" {
  tab = open_tab("/")
  expect not tab.is_visible(damage_notice)
  write_rules(tab, "Ar>Bb")
  tab.store(:local, files_key, stored_text(tab)[..40])
  tab.reload()
  expect tab.is_visible(damage_notice)
  expect tab.texts(css("#written")) == ["0 of 14 rules written"]
}

// Every part of a record can be wrong, in its kind, its range or its names.
const damaged_records: List<Text> = [
  `null`,
  `7`,
  `"closed"`,
  `[]`,
  `{"hints_taken":-1}`,
  `{"hints_taken":1.5}`,
  `{"hints_taken":1e99}`,
  `{"hints_taken":1,"hints_taken":2}`,
  `{"is_closed":"yes"}`,
  `{"entries":{}}`,
  `{"entries":[null]}`,
  `{"entries":[{"rule":{}}]}`,
  `{"entries":[{"stop":{"office":"anchors"},"rule":{}}]}`,
  `{"entries":[{"stop":{"office":"zeppelins","seal":"red"},"rule":{}}]}`,
  `{"entries":[{"stop":{"office":"anchors","seal":"red"},"rule":{"seal":3}}]}`,
  `{"notes":7}`,
  `{"notes":[{"place":{"slip":0},"note":{}}]}`,
  `{"notes":[{"place":{"slip":0,"position":4},"note":{"offices":["zeppelins"]}}]}`,
  `{"entries":` + "[".repeat(500) + "]".repeat(500) + `}`,
]

fn sound_file(number: Int) -> CaseFile {
  entries = [Entry { stop: stop("Ar"), rule: mark("Bb") }]
  CaseFile { entries, hints_taken: number, is_closed: number != 2 }
}

// The same, as the first release saved it.
fn sound_record(number: Int) -> Text {
  `{"entries":[{"stop":{"office":"anchors","seal":"red"},"rule":{"office":"bells","seal":"blue"}}],`
    + "\"hints_taken\":{number},\"is_closed\":{number != 2}\}"
}

// The first three cases, with this record in place of one of them.
fn text_with(record: Str, damaged_case: Int) -> Text {
  members = [1, 2, 3].map(number => {
    "\"junior-{number}\": {if number == damaged_case { record } else { sound_record(number) }}"
  })

  `{"files": {` + members.join(", ") + `}}`
}

// The ways that a tab can come upon damage, and then save.
type Meeting = on_loading | heard | unheard | with_no_room | with_unsaved_work

// Writes a rule in junior-2, in a tab whose three sound records have become the damaged text.
fn Meeting.write_over(self, damaged: Str) -> BrowserTab {
  tab = open_tab("/?case=junior-2")
  tab.store(:local, files_key, text_with(sound_record(1), 1))
  if self is :with_unsaved_work {
    tab.set_storage_full(true)
    write_rules(tab, "Br>C.")
    tab.set_storage_full(false)
  }

  tab.store(:local, files_key, damaged, is_heard: self is not :unheard)
  if self is :on_loading { tab.reload() }
  if self is :with_no_room {
    tab.set_storage_full(true)
    write_rules(tab, "Br>C.")
    expect stored_text(tab) == damaged
    tab.set_storage_full(false)
  }

  write_rules(tab, if self is :with_unsaved_work | :with_no_room { "Br>.b" } else { "Br>Cb" })
  tab
}

fn expect_set_aside(tab: BrowserTab, damaged: Str) {
  expect tab.is_visible(damage_notice) and tab.count(css("#warnings p")) == 1
  expect tab.stored(:local, aside_key) == damaged
  tab.reload()
  expect not tab.is_visible(damage_notice)
  expect rule_in_book(tab, "Br") == "Bells under red: to Clocks under blue"
}

test "whatever is wrong with one record, and however a tab meets it, only that case starts anew" {
  set_time_limit(2m)

  // Each kind of damage is met in one way and at one place, which go round at different rates.
  turn = each(0..damaged_records.size)
  (meeting, damaged_case) = (Meeting.all[turn % Meeting.all.size], turn % 3 + 1)
  damaged = text_with(damaged_records[turn], damaged_case)
  tab = meeting.write_over(damaged)
  expect_set_aside(tab, damaged)
  for number in [1, 3] {
    expect saved_file(tab, "junior-{number}")
      == if number == damaged_case { CaseFile {} } else { sound_file(number) }
  }

  // A file with unsaved work is whole in its tab, whatever has become of its record.
  is_new = damaged_case == 2 and meeting is not :with_unsaved_work
  expect saved_file(tab, "junior-2").hints_taken == if is_new { 0 } else { 2 }
}

test "a text that can't be read as a whole starts every case anew, however a tab meets it" {
  set_time_limit(2m)
  meeting = Meeting.all[each(0..Meeting.all.size)]
  whole = text_with(`{}`, 2)
  damaged = each("", `{"files":[]}`, whole[..whole.size - 1])
  tab = meeting.write_over(damaged)
  expect_set_aside(tab, damaged)
  expect saved_file(tab, "junior-1") == CaseFile {} and saved_file(tab, "junior-3") == CaseFile {}
}

test "a record whose code has become another's costs no third case its work" {
  tab = Meeting.on_loading.write_over(text_with("7", 1).replace("junior-1", "junior-2"))
  expect saved_file(tab, "junior-3") == sound_file(3)
}

test "the notice stays until it's dismissed, and later damage doesn't replace what was set aside" {
  (first, second) = (text_with("1", 2), text_with("2", 3))
  tab = Meeting.on_loading.write_over(first)
  tab.click(css("#docket"))
  tab.click("Case 4")
  wait(10m)
  expect tab.is_visible(damage_notice)
  tab.click("Dismiss")
  tab.hide()
  tab.show()
  wait(1s)
  expect not tab.is_visible(damage_notice)
  tab.store(:local, files_key, second)
  expect tab.is_visible(damage_notice)
  tab.click("Hint")
  expect tab.stored(:local, aside_key) == first and tab.stored(:local, "{aside_key}.2") == second
}
