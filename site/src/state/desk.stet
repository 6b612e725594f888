// The open case, and all that follows from the player's work on it.
import ../rules/entries { fill_in }
import ../rules/note { Choice, Note, Place, is_allowed, lay_out, note_at }
import ../rules/pencil { work_through }
import ../rules/setter { set_puzzle }
import ../rules/supposing { suppose }
import ../rules/town { Stop }
import ./address
import ./archive

pub live file = archive.file_for(address.docket)
pub live puzzle = set_puzzle(address.docket)
pub live book = fill_in(@puzzle.printed, @file.entries)
pub live is_solved = @puzzle.is_solved_by(@book)
pub live workings = @puzzle.slips.map(slip => work_through(slip, @book))
pub live notes = lay_out(@puzzle, @file.jottings)

pub live suppositions =
  List.filled_by(@notes.size, index => suppose(@puzzle.slips[index], @book, @notes[index]))

pub live has_notes = @notes.any(on_slip => on_slip.any(note => not note.is_blank()))

pub fn is_printed(stop: Stop) -> Bool { not @puzzle.printed.rule(stop).is_blank() }

pub fn note_on(place: Place) -> Note { note_at(@puzzle, @file.jottings, place) }

pub fn is_explained(slip: Int) -> Bool { @workings.get(slip)?.verdict == :explained }

// Notes are for the halves that weren't recorded. An Explained slip shows no notes, so it takes
// none.
pub fn takes_notes(place: Place) -> Bool {
  recorded = @puzzle.slips.get(place.slip)?.marks.get(place.position) else return false
  recorded.stop() is none and not is_explained(place.slip)
}

pub fn can_shortlist(place: Place, choice: Choice) -> Bool {
  not is_explained(place.slip) and is_allowed(@puzzle, place, Note {}.toggled(choice))
}
