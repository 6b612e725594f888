// The keyboard, which works the rule book from anywhere on the page.
import extra/data_table/cells { Cell }
import widgets/shortcuts { Command, Listener }
import widgets/toasts
import ../rules/town { Office, Seal, Stop }
import ./desk
import ./hints

type Action = send_to(Office) | reseal(Seal) | erase | close | undo | redo | hint

const office_keys: List<shortcuts.Keys> = ["a", "b", "c", "d", "e", "f", "g", "h", "i"]
const seal_keys: List<shortcuts.Keys> = ["1", "2", "3", "4"]

live general: List<Command<Action>> = [
  Command { id: Action.undo, label: "Undo", keys: "mod+z" },
  Command { id: Action.redo, label: "Redo", keys: "mod+shift+z" },
  Command { id: Action.hint, label: "Hint", keys: "?" },
]

live for_open_rule: List<Command<Action>> = [
  Command { id: Action.erase, label: "Erase", keys: "backspace" },
  Command { id: Action.erase, label: "Erase", keys: "delete" },
  Command { id: Action.close, label: "Close", keys: "escape" },
]
  + Office.all.map(office => Command {
    id: Action.send_to(office),
    label: office.title,
    keys: office_keys[Int(office)],
  })
  + desk.book.seals()
    .map(seal => Command { id: Action.reseal(seal), label: seal.title, keys: seal_keys[Int(seal)] })

var listener = Listener()

pub fn press(event: KeyEvent) {
  commands = if desk.selected is none { @general } else { @general + @for_open_rule }
  if @listener.press(event, commands) is some(action) { run(action) } else { move(event) }
}

fn run(action: Action) {
  match action {
    :send_to(office) => send_to(office)
    :reseal(seal) => desk.write_seal(seal)
    :erase => desk.erase()
    :close => desk.close()
    :undo => desk.undo()
    :redo => desk.redo()
    :hint => hints.ask()
  }
}

fn send_to(office: Office) {
  from = desk.selected?.office else return
  if from.is_beside(office) {
    desk.write_office(office)
  } else {
    toasts.show("No tube runs from {from.title} to {office.title}.")
  }
}

fn move(event: KeyEvent) {
  if event.in_text_field or event.alt or event.meta or not event.key.starts_with("Arrow") { return }
  stop = desk.selected else return
  direction = cells.move_for(event.key, event.ctrl, false) else return
  last = Cell { line: Office.all.size - 1, column: desk.book.seal_count - 1 }
  cell = Cell { line: Int(stop.office), column: Int(stop.seal) }.after(direction, last, 1)
  target = Stop { office: Office.all[cell.line], seal: Seal.all[cell.column] }
  event.prevent_default()
  desk.select(target)
  Window.focus("rule-{target.office.name}-{target.seal.name}")
}
