// The case that's open on the desk, and the player's work on it.
import extra/undo { History }
import ../rules/book { is_lawful }
import ../rules/entries { Entry, fill_in, with_rule }
import ../rules/grade { Docket }
import ../rules/mark { Mark }
import ../rules/note { Choice, Jotting, Note, Place, is_allowed, lay_out, note_at, with_note }
import ../rules/pencil { work_through }
import ../rules/setter { set_puzzle }
import ../rules/supposing { suppose }
import ../rules/town { Office, Seal, Stop }
import ./address
import ./archive
import ./editor
import ./scrolling

pub live file = archive.file_for(address.docket)

// The part of a file that Undo covers.
data Writing { entries: List<Entry> = [], notes: List<Jotting> = [] }

live writing = Writing { entries: @file.entries, notes: @file.jottings }

// Undo's steps, and the case and the writing that they lead up to.
var history = History<Writing>.new()
var last_saved: (Docket, Writing)? = none
pub live can_undo = @history.can_undo()
pub live can_redo = @history.can_redo()

pub live puzzle = set_puzzle(address.docket)
pub live book = fill_in(@puzzle.printed, @file.entries)
pub live is_solved = @puzzle.is_solved_by(@book)
pub live workings = @puzzle.slips.map(slip => work_through(slip, @book))
pub live notes = lay_out(@puzzle, @file.jottings)

pub live suppositions =
  List.filled_by(@notes.size, index => suppose(@puzzle.slips[index], @book, @notes[index]))

pub live has_notes = @notes.any(on_slip => on_slip.any(note => not note.is_blank()))

task watch_history {
  restart on address.docket, @writing

  forget_stale_history()
}

// Undo must never put back another case's writing, or erase what another tab has written.
fn forget_stale_history() {
  if @last_saved != (address.docket, @writing) { @history.clear() }
}

pub fn is_printed(stop: Stop) -> Bool { not @puzzle.printed.rule(stop).is_blank() }

// `rewrite` is given the rule as it stands, which another tab may have changed since it was drawn.
pub fn write(stop: Stop, rewrite: fn(Mark) -> Mark) {
  if is_printed(stop) { return }
  revise(draft => {
    rule = rewrite(@book.rule(stop))
    if rule == @book.rule(stop) or not is_lawful(@book.seal_count, stop, rule) { return }
    @history.record(draft)
    draft.entries = with_rule(draft.entries, stop, rule)
  })
}

pub fn start_over() {
  revise(draft => @history.change(edit draft, it => it = Writing {}))
}

pub fn undo() { revise(draft => @history.undo(edit draft)) }

pub fn redo() { revise(draft => @history.redo(edit draft)) }

fn revise(make_change: fn(edit Writing)) {
  was_saved = not archive.has_unsaved_work
  archive.change(address.docket, newest => {
    forget_stale_history()
    var draft = copy @writing
    make_change(edit draft)
    if draft == @writing { return }
    @last_saved = (address.docket, draft)
    newest.jottings = draft.notes
    if draft.entries == newest.entries { return }
    newest.entries = draft.entries
    if @puzzle.is_solved_by(fill_in(@puzzle.printed, newest.entries)) {
      newest.close()
      editor.close()
      Window.focus("certificate")
      scrolling.show_certificate()
    }
  })

  // The warning takes some of the screen.
  if was_saved and archive.has_unsaved_work { scrolling.show_opener() }
}

pub fn write_office(office: Office?) {
  stop = editor.rule_for else return
  write(stop, rule => Mark { ..rule, office })
}

pub fn write_seal(seal: Seal?) {
  stop = editor.rule_for else return
  write(stop, rule => Mark { ..rule, seal })
}

pub fn erase() {
  stop = editor.rule_for else return
  write(stop, _ => Mark {})
}

pub fn note_on(place: Place) -> Note { note_at(@puzzle, @file.jottings, place) }

pub fn is_explained(slip: Int) -> Bool { @workings.get(slip)?.verdict == :explained }

// An Explained slip shows no notes, so it takes none.
pub fn offers(place: Place, choice: Choice) -> Bool {
  not is_explained(place.slip) and is_allowed(@puzzle, place, Note {}.toggled(choice))
}

pub fn takes_notes(place: Place) -> Bool {
  offers(place, :office(:anchors)) or offers(place, :seal(:red))
}

pub fn choose(place: Place, choice: Choice) {
  revise(draft => {
    if not offers(place, choice) { return }
    @history.record(draft)
    draft.notes = with_note(draft.notes, place, note_on(place).toggled(choice))
  })
}

pub fn clear_stop(place: Place) { clear_notes(other => other == place) }

pub fn clear_slip(slip: Int) { clear_notes(place => place.slip == slip) }

fn clear_notes(is_cleared: fn(Place) -> Bool) {
  revise(draft => {
    kept = draft.notes.filter(it => is_explained(it.place.slip) or not is_cleared(it.place))
    if lay_out(@puzzle, kept) == @notes { return }
    @history.record(draft)
    draft.notes = kept
  })
}

pub fn count_hint() {
  archive.change(address.docket, newest => newest.count_hint(@puzzle))
}
