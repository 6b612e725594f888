// The case that's open on the desk, and the player's work on it.
import router
import extra/undo { History }
import widgets/toasts
import ../rules/book { is_lawful }
import ../rules/entries { Entry, fill_in, with_rule }
import ../rules/grade { Docket }
import ../rules/mark { Mark }
import ../rules/pencil { work_through }
import ../rules/setter { set_puzzle }
import ../rules/town { Office, Seal, Stop }
import ./archive

const first_docket = Docket { grade: :junior, number: 1 }

live requested = Docket.from_code(router.query("case") else "")
pub live docket = @requested else archive.last_docket else first_docket
pub live file = archive.file_for(@docket)

// The stop whose rule is open for writing.
pub var selected: Stop? = none

// Undo's steps, and the case and the entries that they lead up to.
var history = History<List<Entry>>.new()
var last_saved: (Docket, List<Entry>)? = none
pub live can_undo = @history.can_undo()
pub live can_redo = @history.can_redo()

pub live puzzle = set_puzzle(@docket)
pub live book = fill_in(@puzzle.printed, @file.entries)
pub live is_solved = @puzzle.is_solved_by(@book)
pub live workings = @puzzle.slips.map(slip => work_through(slip, @book))

// The address always names the case, so that it can be shared, and so that another tab can't change
// it.
task name_case {
  run while @requested is none

  if router.query("case") is not none {
    toasts.show("There's no such case, so here is {@docket.title()}.")
  }

  router.replace(address_of(@docket))
}

task open_case {
  restart on @docket

  @selected = none
  archive.remember(@docket)
}

task watch_history {
  restart on @docket, @file.entries

  forget_stale_history()
}

// Undo must never put back another case's entries, or erase what another tab has written.
fn forget_stale_history() {
  if @last_saved != (@docket, @file.entries) { @history.clear() }
}

pub fn address_of(wanted: Docket) -> Href { "?case={wanted.code()}" }

pub fn is_printed(stop: Stop) -> Bool { not @puzzle.printed.rule(stop).is_blank() }

pub fn select(stop: Stop?) { @selected = stop }

// Opens the office's first unfinished rule, or its next rule if one is open already.
pub fn select_in(office: Office) {
  if @selected is some(stop) and stop.office == office {
    @selected = Stop { office, seal: Seal.all[(Int(stop.seal) + 1) % @book.seal_count] }
  } else {
    @selected = @book.unfinished().first_where(stop => stop.office == office)
      else Stop { office, seal: :red }
  }
}

// `rewrite` is given the rule as it stands, which another tab may have changed since it was drawn.
pub fn write(stop: Stop, rewrite: fn(Mark) -> Mark) {
  if is_printed(stop) { return }
  revise(entries => {
    rule = rewrite(@book.rule(stop))
    if rule == @book.rule(stop) or not is_lawful(@book.seal_count, stop, rule) { return }
    @history.record(entries)
    entries = with_rule(entries, stop, rule)
  })
}

pub fn start_over() {
  revise(entries => @history.change(edit entries, it => it.clear()))
}

pub fn undo() { revise(entries => @history.undo(edit entries)) }

pub fn redo() { revise(entries => @history.redo(edit entries)) }

fn revise(make_change: fn(edit List<Entry>)) {
  archive.change(@docket, newest => {
    forget_stale_history()
    make_change(edit newest.entries)
    if newest.entries == @file.entries { return }
    @last_saved = (@docket, newest.entries)
    if @puzzle.is_solved_by(fill_in(@puzzle.printed, newest.entries)) {
      newest.close()
      @selected = none
      Window.focus("certificate")
    }
  })
}

pub fn write_office(office: Office?) {
  stop = @selected else return
  write(stop, rule => Mark { ..rule, office })
}

pub fn write_seal(seal: Seal?) {
  stop = @selected else return
  write(stop, rule => Mark { ..rule, seal })
}

pub fn erase() {
  stop = @selected else return
  write(stop, _ => Mark {})
}

pub fn count_hint() {
  archive.change(@docket, newest => newest.count_hint(@puzzle.printed))
}
