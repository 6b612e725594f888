import ../rules/mark { Mark }
import ../rules/note { Note }

// One stop as it's shown. Each mark has all that the one before it has.
pub data Layers { recorded: Mark, penciled: Mark, supposed: Mark, note: Note = Note {} }

pub fn Layers.of(recorded: Mark) -> Layers {
  Layers { recorded, penciled: recorded, supposed: recorded }
}

// Where one half of a stop comes from.
pub type Source = record | pencil | supposition | unknown

pub fn Layers.office_source(self) -> Source {
  source(@recorded.office is not none, @penciled.office is not none, @supposed.office is not none)
}

pub fn Layers.seal_source(self) -> Source {
  source(@recorded.seal is not none, @penciled.seal is not none, @supposed.seal is not none)
}

table source(is_recorded: Bool, is_penciled: Bool, is_supposed: Bool) -> Source {
  true  | _     | _     => :record
  false | true  | _     => :pencil
  false | false | true  => :supposition
  false | false | false => :unknown
}

// A shortlist only shows while its half is unknown.
pub fn Layers.maybes(self) -> Note {
  Note {
    offices: if @supposed.office is none { @note.offices } else { [] },
    seals: if @supposed.seal is none { @note.seals } else { [] },
  }
}
