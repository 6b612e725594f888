// The keyboard, which works the open rule or stop from anywhere on the page.
import extra/data_table/cells { Cell, Move }
import widgets/shortcuts { Command, Listener }
import widgets/toasts
import ../rules/note { Place }
import ../rules/town { Office, Seal, Stop }
import ./desk
import ./editor
import ./hints
import ./ids
import ./moves

type Action = office(Office) | seal(Seal) | erase | close | undo | redo | hint

const office_keys: List<shortcuts.Keys> = ["a", "b", "c", "d", "e", "f", "g", "h", "i"]
const seal_keys: List<shortcuts.Keys> = ["1", "2", "3", "4"]

live general: List<Command<Action>> = [
  Command { id: Action.undo, label: "Undo", keys: "mod+z" },
  Command { id: Action.redo, label: "Redo", keys: "mod+shift+z" },
  Command { id: Action.hint, label: "Hint", keys: "?" },
]

live for_writing: List<Command<Action>> = [
  Command { id: Action.erase, label: "Erase", keys: "backspace" },
  Command { id: Action.erase, label: "Erase", keys: "delete" },
  Command { id: Action.close, label: "Close", keys: "escape" },
]
  + Office.all.map(office => Command {
    id: Action.office(office),
    label: office.title,
    keys: office_keys[Int(office)],
  })
  + desk.book.seals()
    .map(seal => Command { id: Action.seal(seal), label: seal.title, keys: seal_keys[Int(seal)] })

var listener = Listener()

pub fn press(event: KeyEvent) {
  is_writing = editor.rule_for is not none or editor.notes_for is not none
  commands = if is_writing { @general + @for_writing } else { @general }
  if @listener.press(event, commands) is some(action) { return run(action) }
  direction = arrow(event) else return
  if editor.notes_for is some(place) {
    event.prevent_default()
    move_on_slips(place, direction)
  } else if editor.rule_for is some(stop) {
    event.prevent_default()
    move_in_book(stop, direction)
  }
}

// The arrows go on from the stop that has the focus, unless it has just opened its rule.
pub fn press_at(place: Place, event: KeyEvent) {
  if editor.rule_opened_at == place { return }
  direction = arrow(event) else return
  event.prevent_default()
  event.stop_propagation()
  move_on_slips(place, direction)
}

fn run(action: Action) {
  match (action, editor.notes_for) {
    (:office(office), some(place)) => moves.toggle_shortlisted(place, :office(office))
    (:office(office), none) => send_to(office)
    (:seal(seal), some(place)) => moves.toggle_shortlisted(place, :seal(seal))
    (:seal(seal), none) => moves.write_seal(seal)
    (:erase, some(place)) => moves.clear_stop(place)
    (:erase, none) => moves.erase_rule()
    (:close, some(place)) => editor.close_notes(place)
    (:close, none) => editor.close()
    (:undo, _) => moves.undo()
    (:redo, _) => moves.redo()
    (:hint, _) => hints.ask()
  }
}

fn send_to(office: Office) {
  from = editor.rule_for?.office else return
  if from.is_beside(office) {
    moves.write_office(office)
  } else {
    toasts.show("No tube runs from {from.title} to {office.title}.")
  }
}

fn arrow(event: KeyEvent) -> Move? {
  if event.in_text_field or event.alt or event.meta or not event.key.starts_with("Arrow") {
    return none
  }

  cells.move_for(event.key, event.ctrl, false)
}

fn move_in_book(stop: Stop, direction: Move) {
  last = Cell { line: Office.all.size - 1, column: desk.book.seal_count - 1 }
  cell = Cell { line: Int(stop.office), column: Int(stop.seal) }.after(direction, last, 1)
  target = Stop { office: Office.all[cell.line], seal: Seal.all[cell.column] }
  Window.focus(ids.cell(target))
  editor.open_rule(target, :book)
}

// Going to a shorter slip can land on its last stop.
fn move_on_slips(place: Place, direction: Move) {
  slips = desk.puzzle.slips
  last = Cell { line: slips.size - 1, column: slips[place.slip].marks.size - 1 }
  cell = Cell { line: place.slip, column: place.position }.after(direction, last, 1)
  editor.open_notes(Place {
    slip: cell.line,
    position: min(cell.column, slips[cell.line].marks.size - 1),
  })
}
