// What's open for writing, which is a rule or a stop's notes, and never both.
import ../rules/note { Place }
import ../rules/town { Office, Seal, Stop }
import ./address
import ./desk
import ./ids
import ./scrolling

// Where a rule was opened from. The trail is a test letter's.
pub type Origin = book | slip(Place) | map | trail(number: Int) | memo

type Opened = nothing | rule(Stop, from: Origin) | notes(Place)

var opened = Opened.nothing
pub live rule_for: Stop? = if @opened is :rule(stop, _) { stop } else { none }
pub live notes_for: Place? = if @opened is :notes(place) { place } else { none }

// The place on a slip that the open rule was opened from.
pub live rule_opened_at: Place? = if @opened is :rule(_, :slip(place)) { place } else { none }

// The opener is the cell, stop or ministry that stands for what's open.
pub live opener_id: HtmlName? = match @opened {
  :rule(stop, :book) => ids.cell(stop)
  :rule(_, :slip(place)) | :notes(place) => ids.postmark(place)
  :rule(stop, :map) => ids.ministry(stop.office)
  :rule(_, :trail(number)) => ids.trail_stop(number)
  :rule(_, :memo) | :nothing => none
}

task close_for_new_case {
  restart on address.docket

  close()
}

pub fn open_rule(stop: Stop, from: Origin) {
  @opened = :rule(stop, from)
  scrolling.show_opener()
}

// Opens the office's first unfinished rule, or its next rule if one is open already.
pub fn open_rule_in(office: Office) {
  if @rule_for is some(stop) and stop.office == office {
    open_rule(Stop { office, seal: Seal.all[(Int(stop.seal) + 1) % desk.book.seal_count] }, :map)
  } else {
    unfinished = desk.book.unfinished().first_where(stop => stop.office == office)
    open_rule(unfinished else Stop { office, seal: :red }, :map)
  }
}

// The stop gets the focus, so that the arrows go on from it.
pub fn open_notes(place: Place) {
  @opened = :notes(place)
  Window.focus(ids.postmark(place))
  scrolling.show_opener()
}

// The stop gets the focus back from its choices.
pub fn close_notes(place: Place) {
  close()
  Window.focus(ids.postmark(place))
}

pub fn close() { @opened = :nothing }
