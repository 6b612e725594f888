// The town, with an arrow beside a tube for each rule that says where it sends its letters.
import ../rules/book { Book }
import ../rules/journey { send }
import ../rules/town { Office, Stop }
import ../state/desk
import ../state/editor
import ../state/ids
import ../state/post
import ./buildings { Building }
import ./wax { WaxShape }

const spacing = 166
const margin = 62
const lane_width = 9
const parade_hops = 24

fn center_x(office: Office) -> Int { margin + spacing * office.column }

fn center_y(office: Office) -> Int { margin + spacing * office.row }

pub view TownMap() {
  <svg id="map" viewBox="0 0 456 456" role="group" aria-label="A map of the nine ministries">
    <Tubes/>
    for stop in desk.book.stops() key "{stop.text()}" { <RuleArrow stop={stop}/> }
    for office in Office.all { <Ministry office={office}/> }
    if post.trail.get(post.position) is some(stop) { <Envelope key={post.postings} stop={stop}/> }
    if desk.is_solved and post.letter is none { <Parade/> }
  </svg>
}

view Tubes() {
  for from in Office.all {
    for to in from.neighbors() if Int(from) < Int(to) {
      path = "M{center_x(from)} {center_y(from)}L{center_x(to)} {center_y(to)}"
      <path class="tube" d={path}/>
      <path class="tube-shine" d={path}/>
    }
  }
}

view Ministry(office: Office) {
  <g
    id={ids.ministry(office)}
    class="ministry"
    class.selected={editor.rule_for?.office == office}
    class.addressee={post.letter?.to == office}
    transform="translate({center_x(office)} {center_y(office)})"
    role="button"
    tabindex="0"
    aria-label="Ministry of {office.title}"
    on.click={editor.open_rule_in(office)}
    on.keydown.enter={editor.open_rule_in(office)}
    on.keydown.space.prevent={editor.open_rule_in(office)}
  >
    <rect class="plot" x="-49" y="-51" width="98" height="102" rx="12"/>
    <g transform="translate(0 -1)"><Building office={office}/></g>
    <text y="43"><tspan class="initial">{office.initial}</tspan>{office.title[1..]}</text>
  </g>
}

// Arrows keep to the right of their tube, and those that go the same way take a lane each.
fn lane(book: Book, stop: Stop) -> Int {
  book.seals().count(
    seal => Int(seal) < Int(stop.seal)
      and book.rule(Stop { ..stop, seal }).office == book.rule(stop).office
  )
}

fn heading(from: Office, to: Office) -> Int {
  if to.row == from.row {
    return if to.column > from.column { 0 } else { 180 }
  }

  if to.row > from.row { 90 } else { 270 }
}

// The tail has the color of the seal that the office reads, and the head that of the new one.
view RuleArrow(stop: Stop) {
  rule = desk.book.rule(stop)
  to = rule.office else return
  offset = 13 + lane_width * lane(desk.book, stop)

  <g
    id="arrow-{stop.office.name}-{stop.seal.name}"
    class="arrow"
    class.selected={editor.rule_for == stop}
    class.faded={post.letter is not none and not post.rules_used.has(stop)}
    transform="translate({center_x(stop.office)} {center_y(stop.office)}) rotate({heading(stop.office, to)}) translate(0 {offset})"
  >
    <path class="halo" d="M56 0H108"/>
    <path class="tail wax-{stop.seal.name}" d="M52 -2.2H82V2.2H52Z"/>
    <path
      class="head wax-{rule.seal?.name else "unknown"}"
      d="M82 -2.2H102V-5.5L114 0 102 5.5V2.2H82Z"
    />
  </g>
}

view Envelope(stop: Stop) {
  <g class="envelope" style.translate="{center_x(stop.office)}px {center_y(stop.office)}px">
    <g transform="translate(0 6) rotate(-7)">
      <rect x="-27" y="-18" width="54" height="36" rx="3"/>
      <path class="flap" d="M-26 17-7 0M26 17 7 0M-26-17 0 5 26-17"/>
      <g transform="translate(0 2)"><WaxShape seal={stop.seal}/></g>
    </g>
  </g>
}

// Once the case is solved, the letters from all the slips go round together for a while.
view Parade() {
  var hops = 0

  task march {
    while @hops < parade_hops {
      await sleep(post.hop_time)
      @hops += 1
    }
  }

  <g class="parade">
    for index, slip in desk.puzzle.slips key index {
      // They set off one after another.
      if @hops < parade_hops
          and send(desk.book, slip.letter).stop_after(@hops - index) is some(stop) {
        <Envelope stop={stop}/>
      }
    }
  </g>
}
