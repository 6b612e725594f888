// A hint first says where to look, and gives the answer only if it's asked for again.
import ../rules/hint { Hint, Lead, hint_for_slip, next_hint }
import ../rules/mark { Mark }
import ../rules/note { Place, is_wrong }
import ./address
import ./archive
import ./desk
import ./editor
import ./moves
import ./scrolling

pub var hint: Hint? = none
pub var is_spelled_out = false

pub fn lead_on(slip: Int) -> Lead? {
  if @hint is some(:lead(lead)) and lead.slip == slip { lead } else { none }
}

pub fn wrong_note_on(slip: Int) -> Place? {
  if @hint is some(:wrong_note(place)) and place.slip == slip { place } else { none }
}

pub fn has_no_lead_on(slip: Size) -> Bool { @hint == some(:no_lead(slip)) }

pub fn ask() {
  if @hint is none | some(:no_lead(_)) {
    give(next_hint(desk.puzzle, desk.book, desk.file.jottings) else return)
  } else {
    spell_out()
  }
}

pub fn ask_about(slip: Size) {
  // Rules and notes are only changed through the archive, and counting a hint leaves them alone.
  claim never uses archive.change except [count_hint]

  if lead_on(slip) is none {
    give(hint_for_slip(desk.puzzle, desk.book, desk.file.jottings, slip))
  } else {
    spell_out()
  }
}

fn give(take new_hint: Hint) {
  @hint = new_hint
  @is_spelled_out = false
  count_hint()
  show()
}

fn count_hint() {
  archive.change(address.docket, file => file.count_hint(desk.puzzle))
}

fn spell_out() {
  @is_spelled_out = true
  show()
}

fn show() {
  match @hint else return {
    :mistake(stop) => {
      editor.open_rule(stop, :memo)
      scrolling.show_memo_by_book()
    }
    :wrong_note(place) => {
      editor.open_notes(place)
      scrolling.show_memo_on(place.slip)
    }
    :lead(lead) => {
      if @is_spelled_out { editor.open_rule(lead.finding.stop, :memo) }
      scrolling.show_memo_on(lead.slip)
    }
    :no_lead(slip) => scrolling.show_memo_on(slip)
  }
}

pub fn follow() {
  match @hint else return {
    :mistake(stop) => moves.write_rule(stop, _ => Mark {})
    :wrong_note(place) => moves.clear_stop(place)
    :lead(lead) => moves.write_rule(lead.finding.stop, rule => rule.filled_from(lead.finding.rule))
    :no_lead(_) => {}
  }
}

pub fn dismiss() {
  @hint = none
  @is_spelled_out = false
}

// A hint is only good for the book that it was given about.
task expire {
  restart on address.docket, desk.book

  dismiss()
}

// Taking notes only dismisses a memo that it makes untrue.
task expire_with_note {
  run while @hint is some(:wrong_note(place))
    and not is_wrong(desk.puzzle, desk.file.jottings, place)

  dismiss()
}
