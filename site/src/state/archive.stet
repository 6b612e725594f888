// The player's work on every case, which is kept in the browser.
import json { Json }
import storage
import ../rules/entries { Entry }
import ../rules/grade { Docket, Grade, cases_per_grade }

// A case stays closed once it has been solved, even if its book is changed afterward.
pub data CaseFile { entries: List<Entry> = [], hints_taken: Size = 0, is_closed: Bool = false }

// The files are kept by their dockets' codes.
data Archive { files: Map<Text, CaseFile> = Map() }
Archive is Json

live archive = storage.slot("nine-ministries.files", Archive {})
live bookmark = storage.slot("nine-ministries.last-case", "")

pub live last_docket = Docket.from_code(@bookmark.value)

pub fn remember(docket: Docket) { @bookmark.set(docket.code()) }

pub fn file_for(docket: Docket) -> CaseFile {
  @archive.value.files.get(docket.code()) else CaseFile {}
}

pub fn save(docket: Docket, file: CaseFile) {
  @archive.change(it => it.files[docket.code()] = copy file)
}

pub fn first_unclosed(grade: Grade) -> Docket? {
  for number in 1..=cases_per_grade {
    docket = Docket { grade, number }
    if not file_for(docket).is_closed { return docket }
  }

  none
}
