// The case that's open on the desk, and the player's work on it.
import extra/undo { History }
import ../rules/book { is_lawful }
import ../rules/entries { Entry, fill_in, with_rule }
import ../rules/grade { Docket }
import ../rules/mark { Mark }
import ../rules/note { Choice, Jotting, Note, Place, is_allowed, lay_out, note_at, with_note }
import ../rules/pencil { work_through }
import ../rules/setter { set_puzzle }
import ../rules/supposing { suppose }
import ../rules/town { Office, Seal, Stop }
import ./address
import ./archive
import ./ids

pub live file = archive.file_for(address.docket)

// Where a rule was opened from. The trail is a test letter's.
pub type Origin = book | slip(Place) | map | trail(number: Int) | memo

// What's open for writing.
type Opened = nothing | rule(Stop, from: Origin) | notes(Place)

var opened = Opened.nothing
pub live selected: Stop? = if @opened is :rule(stop, _) { stop } else { none }
pub live selected_from: Place? = if @opened is :rule(_, :slip(place)) { place } else { none }
pub live open_place: Place? = if @opened is :notes(place) { place } else { none }

// The element that the player chose, to open it.
pub live chosen_id: HtmlName? = match @opened {
  :rule(stop, :book) => ids.cell(stop)
  :rule(_, :slip(place)) | :notes(place) => ids.postmark(place)
  :rule(stop, :map) => ids.ministry(stop.office)
  :rule(_, :trail(number)) => ids.trail_stop(number)
  :rule(_, :memo) | :nothing => none
}

// The part of a file that Undo covers.
data Writing { entries: List<Entry> = [], notes: List<Jotting> = [] }

live writing = Writing { entries: @file.entries, notes: @file.jottings }

// Undo's steps, and the case and the writing that they lead up to.
var history = History<Writing>.new()
var last_saved: (Docket, Writing)? = none
pub live can_undo = @history.can_undo()
pub live can_redo = @history.can_redo()

pub live puzzle = set_puzzle(address.docket)
pub live book = fill_in(@puzzle.printed, @file.entries)
pub live is_solved = @puzzle.is_solved_by(@book)
pub live workings = @puzzle.slips.map(slip => work_through(slip, @book))
pub live notes = lay_out(@puzzle, @file.jottings)

pub live suppositions =
  List.filled_by(@notes.size, index => suppose(@puzzle.slips[index], @book, @notes[index]))

pub live has_notes = @notes.any(on_slip => on_slip.any(note => not note.is_blank()))

task open_case {
  restart on address.docket

  close()
}

task watch_history {
  restart on address.docket, @writing

  forget_stale_history()
}

// Undo must never put back another case's writing, or erase what another tab has written.
fn forget_stale_history() {
  if @last_saved != (address.docket, @writing) { @history.clear() }
}

pub fn is_printed(stop: Stop) -> Bool { not @puzzle.printed.rule(stop).is_blank() }

pub fn select(stop: Stop, from: Origin) {
  @opened = :rule(stop, from)
  show_chosen()
}

// Opens the stop's notes, and gives it the focus.
pub fn go_to(place: Place) {
  @opened = :notes(place)
  Window.focus(ids.postmark(place))
  show_chosen()
}

// The choices are pinned, so they're always in view, but they may have covered what was chosen.
pub fn show_chosen() {
  id = @chosen_id else return
  if (@open_place else @selected_from) is some(place) {
    show_on_slip(place.slip, id)
  } else {
    Window.scroll_into_view(id)
  }
}

// A pile that goes sideways snaps back from a short scroll, so it's turned to the slip first.
pub fn show_on_slip(slip: Int, id: Str) {
  Window.scroll_into_view(ids.slip(slip))
  Window.scroll_into_view(id)
}

// Closes the stop, and hands the focus back to it from its choices.
pub fn leave(place: Place) {
  close()
  Window.focus(ids.postmark(place))
}

pub fn close() { @opened = :nothing }

// Opens the office's first unfinished rule, or its next rule if one is open already.
pub fn select_in(office: Office) {
  if @selected is some(stop) and stop.office == office {
    select(Stop { office, seal: Seal.all[(Int(stop.seal) + 1) % @book.seal_count] }, :map)
  } else {
    unfinished = @book.unfinished().first_where(stop => stop.office == office)
    select(unfinished else Stop { office, seal: :red }, :map)
  }
}

// `rewrite` is given the rule as it stands, which another tab may have changed since it was drawn.
pub fn write(stop: Stop, rewrite: fn(Mark) -> Mark) {
  if is_printed(stop) { return }
  revise(draft => {
    rule = rewrite(@book.rule(stop))
    if rule == @book.rule(stop) or not is_lawful(@book.seal_count, stop, rule) { return }
    @history.record(draft)
    draft.entries = with_rule(draft.entries, stop, rule)
  })
}

pub fn start_over() {
  revise(draft => @history.change(edit draft, it => it = Writing {}))
}

pub fn undo() { revise(draft => @history.undo(edit draft)) }

pub fn redo() { revise(draft => @history.redo(edit draft)) }

fn revise(make_change: fn(edit Writing)) {
  was_saved = not archive.has_unsaved_work
  archive.change(address.docket, newest => {
    forget_stale_history()
    var draft = copy @writing
    make_change(edit draft)
    if draft == @writing { return }
    @last_saved = (address.docket, draft)
    newest.jottings = draft.notes
    if draft.entries == newest.entries { return }
    newest.entries = draft.entries
    if @puzzle.is_solved_by(fill_in(@puzzle.printed, newest.entries)) {
      newest.close()
      close()
      Window.focus("certificate")
      Window.scroll_into_view("certificate")
    }
  })

  // The warning takes some of the screen.
  if was_saved and archive.has_unsaved_work { show_chosen() }
}

pub fn write_office(office: Office?) {
  stop = @selected else return
  write(stop, rule => Mark { ..rule, office })
}

pub fn write_seal(seal: Seal?) {
  stop = @selected else return
  write(stop, rule => Mark { ..rule, seal })
}

pub fn erase() {
  stop = @selected else return
  write(stop, _ => Mark {})
}

pub fn note_on(place: Place) -> Note { note_at(@puzzle, @file.jottings, place) }

pub fn is_explained(slip: Int) -> Bool { @workings.get(slip)?.verdict == :explained }

// An Explained slip shows no notes, so it takes none.
pub fn offers(place: Place, choice: Choice) -> Bool {
  not is_explained(place.slip) and is_allowed(@puzzle, place, Note {}.toggled(choice))
}

pub fn takes_notes(place: Place) -> Bool {
  offers(place, :office(:anchors)) or offers(place, :seal(:red))
}

pub fn choose(place: Place, choice: Choice) {
  revise(draft => {
    if not offers(place, choice) { return }
    @history.record(draft)
    draft.notes = with_note(draft.notes, place, note_on(place).toggled(choice))
  })
}

pub fn clear_stop(place: Place) { clear_notes(other => other == place) }

pub fn clear_slip(slip: Int) { clear_notes(place => place.slip == slip) }

fn clear_notes(is_cleared: fn(Place) -> Bool) {
  revise(draft => {
    kept = draft.notes.filter(it => is_explained(it.place.slip) or not is_cleared(it.place))
    if lay_out(@puzzle, kept) == @notes { return }
    @history.record(draft)
    draft.notes = kept
  })
}

pub fn count_hint() {
  archive.change(address.docket, newest => newest.count_hint(@puzzle))
}
