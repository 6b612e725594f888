// The case that's open on the desk, and the player's work on it.
import ../rules/book { is_lawful }
import ../rules/entries { Entry, fill_in, with_rule }
import ../rules/grade { Docket }
import ../rules/mark { Mark }
import ../rules/pencil { work_through }
import ../rules/setter { set_puzzle }
import ../rules/town { Office, Seal, Stop }

pub var docket = Docket { grade: :junior, number: 1 }
var entries = List<Entry>()

// The stop whose rule is open for writing.
pub var selected: Stop? = none

pub live puzzle = set_puzzle(@docket)
pub live book = fill_in(@puzzle.printed, @entries)
pub live workings = @puzzle.slips.map(slip => work_through(slip, @book))

pub fn is_printed(stop: Stop) -> Bool { not @puzzle.printed.rule(stop).is_blank() }

pub fn select(stop: Stop?) { @selected = stop }

// Opens the office's first unfinished rule, or its next rule if one is open already.
pub fn select_in(office: Office) {
  if @selected is some(stop) and stop.office == office {
    @selected = Stop { office, seal: Seal.all[(Int(stop.seal) + 1) % @book.seal_count] }
  } else {
    @selected = @book.unfinished().first_where(stop => stop.office == office)
      else Stop { office, seal: :red }
  }
}

pub fn write(stop: Stop, rule: Mark) {
  if is_printed(stop) or not is_lawful(@book.seal_count, stop, rule) { return }
  @entries = with_rule(@entries, stop, rule)
}

pub fn write_office(office: Office?) {
  stop = @selected else return
  write(stop, Mark { ..@book.rule(stop), office })
}

pub fn write_seal(seal: Seal?) {
  stop = @selected else return
  write(stop, Mark { ..@book.rule(stop), seal })
}

pub fn erase() {
  stop = @selected else return
  write(stop, Mark {})
}
