import icons { Icon }
import ../rules/deduction { Finding }
import ../rules/note { Place }
import ../rules/pencil { Workings }
import ../rules/slip { Slip }
import ../rules/supposing { Supposition }
import ../state/address
import ../state/desk
import ../state/editor
import ../state/hints
import ../state/ids
import ../state/post
import ./layers { Layers }
import ./memo { LeadMemo, NoLeadMemo, NoteMemo }
import ./postmark { Postmark }
import ./words { describe_clash }

pub view Slips() {
  live explained = desk.workings.count(workings => workings.verdict is :explained)

  <section class="panel slips" aria-labelledby="slips-title">
    <header class="panel-heading">
      <h2 id="slips-title">"Tracking slips"</h2>
      <p id="explained">"{@explained} of {desk.workings.size} explained"</p>
    </header>
    // A new case starts at the top of the pile.
    <div class="pile" key={address.docket.code()}>
      for index, slip in desk.puzzle.slips key index {
        workings = desk.workings.get(index) else continue
        supposition = desk.suppositions.get(index) else continue
        <SlipCard number={index + 1} slip={slip} workings={workings} supposition={supposition}/>
      }
    </div>
  </section>
}

view SlipCard(number: Int, slip: Slip, workings: Workings, supposition: Supposition) {
  live lead = hints.lead_on(number - 1)

  <article id={ids.slip(number - 1)} class="slip" class.complaint={slip.fate is :circling(_)}>
    <header>
      <h3>
        <span class="serial">"No. {number}"</span>
        if slip.fate is :delivered {
          " Delivered to {slip.letter.to.title}"
        } else {
          " Never reached {slip.letter.to.title}!"
        }
      </h3>
      match workings.verdict {
        :open => <HintButton number={number}/>
        :explained => <span class="rubber-stamp approved">"Explained"</span>
        :contradicted(..) => <span class="rubber-stamp refused">"Disputed"</span>
      }
      <button
        class="ghost small"
        aria-label="Test the letter on slip {number}"
        on.click={post.dispatch(slip.letter)}
      >
        <Icon name={icons.send}/>
        <span class="wide-only">"Test"</span>
      </button>
    </header>
    <Route
      index={number - 1}
      slip={slip}
      workings={workings}
      supposition={supposition}
      hinted={@lead?.finding}
    />
    if workings.verdict is :contradicted(clash, lap) {
      <p class="clash">{describe_clash(clash, lap, slip)}</p>
    }
    if supposition.misfit is some(position) {
      <p class="misfit" role="status">"Your notes don't fit at stop {position + 1}."</p>
    }
    if hints.wrong_note_on(number - 1) is some(place) { <NoteMemo place={place}/> }
    if @lead is some(lead) { <LeadMemo lead={lead} known={workings.marks}/> }
    if hints.has_no_lead_on(number - 1) { <NoLeadMemo/> }
  </article>
}

view HintButton(number: Int) {
  <button
    class="ghost small"
    aria-label="Hint for slip {number}"
    on.click={hints.ask_about(number - 1)}
  >
    <Icon name={icons.lightbulb}/>
    <span class="wide-only">"Hint"</span>
  </button>
}

view Route(index: Int, slip: Slip, workings: Workings, supposition: Supposition, hinted: Finding?) {
  // Tab stops once on each slip, at its open stop or else its first gap. The arrows reach the rest.
  live tab_stop = if editor.notes_for is some(open) and open.slip == index {
    open.position
  } else {
    slip.marks.find_where(mark => mark.stop() is none) else 0
  }

  <div class="route">
    for position, recorded in slip.marks key position {
      penciled = workings.marks.get(position) else continue
      supposed = supposition.marks.get(position) else continue
      place = Place { slip: index, position }
      <div
        class="stop"
        class.hinted={hinted?.position == position or hinted?.next_position == position}
      >
        <Postmark
          number={position + 1}
          layers={Layers { recorded, penciled, supposed, note: desk.note_on(place) }}
          place={place}
          is_tab_stop={position == @tab_stop}
        />
      </div>
    }
    if slip.fate is :circling(back_to) {
      <p
        class="loop"
        style.grid-column-start={back_to + 1}
        style.grid-column-end={slip.marks.size + 1}
      >
        <span>"back to stop {back_to + 1}, forever"</span>
      </p>
    }
  </div>
}
