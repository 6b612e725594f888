// All the ways that the player can change the open case's rules and notes.
import ../rules/book { is_lawful }
import ../rules/case_file { CaseFile }
import ../rules/entries { fill_in, with_rule }
import ../rules/mark { Mark }
import ../rules/note { Choice, Place, lay_out, with_note }
import ../rules/town { Office, Seal, Stop }
import ./address
import ./archive
import ./desk
import ./editor
import ./history { Writing }
import ./scrolling

// `rewrite` is given the rule as it stands, which another tab may have changed since it was drawn.
pub fn write_rule(stop: Stop, rewrite: fn(Mark) -> Mark) {
  if desk.is_printed(stop) { return }
  revise(draft => {
    rule = rewrite(desk.book.rule(stop))
    if rule == desk.book.rule(stop) or not is_lawful(desk.book.seal_count, stop, rule) { return }
    draft.entries = with_rule(draft.entries, stop, rule)
  })
}

pub fn write_office(office: Office?) { write_open_rule(rule => Mark { ..rule, office }) }

pub fn write_seal(seal: Seal?) { write_open_rule(rule => Mark { ..rule, seal }) }

pub fn erase_rule() { write_open_rule(_ => Mark {}) }

fn write_open_rule(rewrite: fn(Mark) -> Mark) { write_rule(editor.rule_for else return, rewrite) }

// Puts the choice on the stop's shortlist, or takes it off again.
pub fn toggle_shortlisted(place: Place, choice: Choice) {
  revise(draft => {
    if not desk.can_shortlist(place, choice) { return }
    draft.jottings = with_note(draft.jottings, place, desk.note_on(place).toggled(choice))
  })
}

pub fn clear_stop(place: Place) { clear_notes(other => other == place) }

pub fn clear_slip(slip: Int) { clear_notes(place => place.slip == slip) }

// An Explained slip keeps the notes that it hides.
fn clear_notes(is_cleared: fn(Place) -> Bool) {
  revise(draft => {
    kept = draft.jottings.filter(it => desk.is_explained(it.place.slip) or not is_cleared(it.place))
    if lay_out(desk.puzzle, kept) != desk.notes { draft.jottings = kept }
  })
}

pub fn start_over() { revise(draft => draft = Writing {}) }

pub fn undo() { play(file => history.step_back(edit file)) }

pub fn redo() { play(file => history.step_forward(edit file)) }

// Plays a move that Undo can take back.
fn revise(make_change: fn(edit Writing)) { play(file => history.record(edit file, make_change)) }

// Makes the move on the newest saved work, and saves it.
fn play(make_move: fn(edit CaseFile)) {
  scrolling.allow_for_warning(() => {
    archive.change(address.docket, file => {
      before = copy file.entries
      make_move(edit file)
      if file.entries != before { close_case_if_solved(edit file) }
    })
  })
}

// The certificate takes the open rule's place.
fn close_case_if_solved(edit file: CaseFile) {
  if not desk.puzzle.is_solved_by(fill_in(desk.puzzle.printed, file.entries)) { return }
  file.stamp_closed()
  editor.close()
  Window.focus("certificate")
  scrolling.show_certificate()
}
