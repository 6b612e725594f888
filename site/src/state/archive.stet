// The player's work on every case, which is kept in the browser.
import json { Json }
import storage
import ../rules/entries { Entry }
import ../rules/grade { Docket, Grade, cases_per_grade }

// A case stays closed once it has been solved, even if its book is changed afterward.
pub data CaseFile { entries: List<Entry> = [], hints_taken: Size = 0, is_closed: Bool = false }

// The files are kept by their dockets' codes.
data Archive { files: Map<Text, CaseFile> = Map() }
Archive is Json

live archive = storage.slot("nine-ministries.files", Archive {})
live bookmark = storage.slot("nine-ministries.last-case", "")

pub live last_docket = Docket.from_code(@bookmark.value)

// A tab that's frozen, or kept for the Back button, doesn't hear what the others save.
task catch_up {
  loop {
    await Window.wait_for(["visibilitychange"])
    @archive.read_again()
  }
}

pub fn remember(docket: Docket) { @bookmark.set(docket.code()) }

pub fn file_for(docket: Docket) -> CaseFile {
  @archive.value.files.get(docket.code()) else CaseFile {}
}

// This is the only way to save. It starts from the newest file, so it can't put back an old one.
pub fn change(docket: Docket, make_change: fn(edit CaseFile)) {
  @archive.read_again()
  var file = file_for(docket)
  make_change(edit file)
  if file != file_for(docket) { @archive.change(it => it.files[docket.code()] = copy file) }
}

pub fn first_unclosed(grade: Grade) -> Docket? {
  for number in 1..=cases_per_grade {
    docket = Docket { grade, number }
    if not file_for(docket).is_closed { return docket }
  }

  none
}
