import icons { Icon }
import ../rules/journey { Letter }
import ../rules/mark { Mark }
import ../rules/town { Office, Seal, Stop }
import ../state/address
import ../state/desk
import ../state/post
import ./layers { Layers }
import ./postmark { Postmark }
import ./words { describe_fate }

pub view TestLetter() {
  <section class="counter paper" aria-label="Test letter">
    <LetterForm key={address.docket.code()}/>
    if post.letter is some(letter) {
      <Tracking letter={letter}/>
    } else {
      <p class="caption">
        "Send a test letter through your rules so far. On the map, an arrow's tail is the seal that a ministry reads, and its head is the new one."
      </p>
    }
  </section>
}

view LetterForm() {
  var from = Office.anchors
  var seal = Seal.red
  var to = Office.ink

  // A letter can also be sent from its slip.
  task follow_letter {
    restart on post.postings

    letter = post.letter else return
    (@from, @seal, @to) = (letter.start.office, letter.start.seal, letter.to)
  }

  <form on.submit={post.dispatch(Letter { start: Stop { office: @from, seal: @seal }, to: @to })}>
    <OfficeField label="From" office={edit @from}/>
    <label>
      "Seal"
      <select value={edit @seal}>
        for choice in desk.book.seals() { <option value={choice.name}>{choice.title}</option> }
      </select>
    </label>
    <OfficeField label="To" office={edit @to}/>
    <button class="primary" aria-label="Send a test letter"><Icon name={icons.send}/>"Test"</button>
  </form>
}

view OfficeField(label: Str, edit office: Office) {
  <label>
    {label}
    <select value={edit @office}>
      for choice in Office.all { <option value={choice.name}>{choice.title}</option> }
    </select>
  </label>
}

// This has room for the whole journey from the start, so the report stays where Test scrolled it
// to.
view Tracking(letter: Letter) {
  way = post.journey else return

  <div id="trail">
    for position, stop in post.trail key position {
      <Postmark number={position + 1} layers={Layers.of(Mark.of(stop))}/>
    }
    for _ in post.trail.size..way.stops.size { <span></span> }
  </div>
  <div id="report" data-ending={describe_fate(way.fate, way.stops)}>
    <p id="fate" role="status">
      if post.fate is some(fate) {
        {describe_fate(fate, post.trail)}
      } else {
        "On its way to {letter.to.title}…"
      }
    </p>
    <button class="small" on.click={post.recall()}>"Recall"</button>
  </div>
}
