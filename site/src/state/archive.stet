// The player's work on every case, which is kept in the browser.
import json { Json }
import storage
import ../rules/case_file { CaseFile }
import ../rules/grade { Docket, Grade, cases_per_grade }
import ../rules/setter { set_puzzle }

const files_key = "nine-ministries.files"

// The files are kept by their dockets' codes.
data Archive { files: Map<Text, CaseFile> = Map() }
Archive is Json

// A saved text, and all that could be read of it.
data Reading { text: Text?, archive: Archive = Archive {}, is_damaged: Bool = false }

// What storage held when this tab last looked, and the files that it hasn't been able to save.
var saved = Reading.of(Storage.get(:local, files_key))
var unsaved = Map<Docket, CaseFile>()

// Undo, or another tab's save, can leave a file as it's saved already.
pub live has_unsaved_work = @unsaved.any((docket, file) => file != @saved.file_for(docket))
pub var warns_of_damage = false

// The slot is only for writing, since it reads all of a text or none, and stops hearing other tabs
// once a save has failed. It sets a damaged text aside before replacing it.
live slot = storage.slot(files_key, Archive {}, shows_notice: false)
live other_tabs = storage.watch(files_key, on.outside_change: read_again())
live bookmark = storage.slot("nine-ministries.last-case", "", shows_notice: false)

pub live last_docket = Docket.from_code(@bookmark.value)

task check_first_reading { report_damage() }

// A tab that's frozen, or kept for the Back button, doesn't hear what the others save.
task catch_up {
  loop {
    await Window.wait_for(["visibilitychange"])
    read_again()
  }
}

pub fn remember(docket: Docket) { @bookmark.set(docket.code()) }

pub fn file_for(docket: Docket) -> CaseFile { @unsaved.get(docket) else @saved.file_for(docket) }

// This is the only way to save. It starts from the newest file, so it can't put back an old one.
pub fn change(docket: Docket, make_change: fn(edit CaseFile)) {
  read_again()
  var file = file_for(docket)
  make_change(edit file)
  if file != file_for(docket) { @unsaved[docket] = file }
  if not @unsaved.is_empty() { save() }
}

pub fn first_unclosed(grade: Grade) -> Docket? {
  for number in 1..=cases_per_grade {
    docket = Docket { grade, number }
    if not file_for(docket).is_closed { return docket }
  }

  none
}

fn save() {
  var archive = copy @saved.archive
  for docket, file in @unsaved { archive.files[docket.code()] = file }

  @slot.set(archive)
  if @slot.has_failed { return }
  @saved = Reading { text: Storage.get(:local, files_key), archive }
  @unsaved.clear()
}

fn read_again() {
  text = Storage.get(:local, files_key)
  if text == @saved.text { return }
  newest = Reading.of(text)
  for docket, edit file in @unsaved {
    // A record that's missing or damaged isn't another tab's work, so it replaces nothing.
    theirs = newest.archive.files.get(docket.code()) else continue
    base = @saved.file_for(docket)
    if theirs != base { file.merge(base, theirs, set_puzzle(docket)) }
  }

  @saved = newest
  report_damage()
}

fn report_damage() {
  if @saved.is_damaged { @warns_of_damage = true }
}

pub fn dismiss_damage() { @warns_of_damage = false }

fn Reading.of(take text: Text?) -> Reading {
  found = text else return Reading { text }
  if json.try_decode<Archive>(found) is some(archive) { return Reading { text, archive } }
  Reading { text, archive: salvage(found) catch _ { Archive {} }, is_damaged: true }
}

// The files that can be read by themselves. Fails if the text can't be split into records.
fn salvage(text: Str) -> Archive {
  whole = json.parse_with(text, json.Options { allow_duplicates: true, keep_deeper_raw: true })
  var archive = Archive {}
  for record in whole.at("files").entries() {
    archive.files[record.name] = json.try_decode<CaseFile>(record.value.json()) else continue
  }

  archive
}

fn Reading.file_for(self, docket: Docket) -> CaseFile {
  @archive.files.get(docket.code()) else CaseFile {}
}
