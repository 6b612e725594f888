// The player's work on every case, which is kept in the browser.
import json { Json }
import storage
import ../rules/case_file { CaseFile }
import ../rules/grade { Docket, Grade, cases_per_grade }
import ../rules/setter { set_puzzle }

const files_key = "nine-ministries.files"

// The files are kept by their dockets' codes.
data Archive { files: Map<Text, CaseFile> = Map() }
Archive is Json

// What storage held when this tab last looked, and the files that it hasn't been able to save.
var saved_text = Storage.get(:local, files_key)
var saved = read_archive(@saved_text)
var unsaved = Map<Docket, CaseFile>()

// The slot is only for writing, since it stops hearing other tabs once a save has failed.
live slot = storage.slot(files_key, Archive {})
live other_tabs = storage.watch(files_key, on.outside_change: read_again())
live bookmark = storage.slot("nine-ministries.last-case", "")

pub live last_docket = Docket.from_code(@bookmark.value)

// A tab that's frozen, or kept for the Back button, doesn't hear what the others save.
task catch_up {
  loop {
    await Window.wait_for(["visibilitychange"])
    read_again()
  }
}

pub fn remember(docket: Docket) { @bookmark.set(docket.code()) }

pub fn file_for(docket: Docket) -> CaseFile { @unsaved.get(docket) else @saved.file_for(docket) }

// This is the only way to save. It starts from the newest file, so it can't put back an old one.
pub fn change(docket: Docket, make_change: fn(edit CaseFile)) {
  read_again()
  var file = file_for(docket)
  make_change(edit file)
  if file != file_for(docket) { @unsaved[docket] = file }
  if not @unsaved.is_empty() { save() }
}

pub fn first_unclosed(grade: Grade) -> Docket? {
  for number in 1..=cases_per_grade {
    docket = Docket { grade, number }
    if not file_for(docket).is_closed { return docket }
  }

  none
}

fn save() {
  var archive = copy @saved
  for docket, file in @unsaved { archive.files[docket.code()] = file }

  @slot.set(archive)
  if @slot.has_failed { return }
  @saved_text = json.encode(archive)
  @saved = archive
  @unsaved.clear()
}

fn read_again() {
  text = Storage.get(:local, files_key)
  if text == @saved_text { return }
  newest = read_archive(text)
  for docket, edit file in @unsaved {
    base = @saved.file_for(docket)
    if newest.files.get(docket.code()) is some(theirs) and theirs != base {
      file.merge(base, theirs, set_puzzle(docket).printed)
    }
  }

  @saved_text = text
  @saved = newest
}

fn read_archive(text: Str?) -> Archive {
  json.try_decode<Archive>(text else return Archive {}) else Archive {}
}

fn Archive.file_for(self, docket: Docket) -> CaseFile { @files.get(docket.code()) else CaseFile {} }
