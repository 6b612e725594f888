// Hints come as memos. One about a slip is stuck to that slip.
import icons { Icon }
import ../rules/hint { Lead }
import ../rules/mark { Mark }
import ../rules/note { Place }
import ../rules/town { Stop }
import ../state/hints

pub view MistakeMemo(stop: Stop) {
  <Memo>
    <p>"Your rule for {stop.text()} isn't right."</p>
    <button class="small" on.click={hints.follow()}>"Erase it"</button>
  </Memo>
}

pub view NoteMemo(place: Place) {
  <Memo>
    <p>"Your notes on stop {place.position + 1} leave out what really happened."</p>
    <button class="small" on.click={hints.follow()}>"Erase them"</button>
  </Memo>
}

// `known` is the slip's marks, with the pencil.
pub view LeadMemo(lead: Lead, known: [Mark]) {
  (from, to) = (lead.finding.position, lead.finding.next_position)
  step = "from stop {from + 1} to stop {to + 1}"
  origin = state_fact(Mark.of(lead.finding.stop), known.get(from) else return)
  target = state_fact(lead.finding.rule, known.get(to) else return)

  <Memo>
    if hints.is_spelled_out {
      <p>"Stop {from + 1} {origin}, and stop {to + 1} {target}."</p>
      <button class="small" on.click={hints.follow()}>"Write it in"</button>
    } else {
      <p>
        if lead.is_plain {
          "The step {step} shows something that your book doesn't say yet."
        } else {
          "Think about the step {step}. What would fit the rest of this slip, the map and your rules?"
        }
      </p>
      <button id="tell-me" class="small" on.click={hints.ask()}>"Tell me"</button>
    }
  </Memo>
}

pub view NoLeadMemo() {
  <Memo>
    <p>"Hint can't find anything new on this slip yet."</p>
    <button class="small" on.click={look_elsewhere()}>"Look elsewhere"</button>
  </Memo>
}

// The button goes with its memo, so it hands on the focus. A hint about a note does that itself.
fn look_elsewhere() {
  hints.ask()
  if hints.hint is some(:lead(_)) { Window.focus("tell-me") }
}

view Memo(children: view()) {
  <div id="memo" role="status">
    children()
    <button class="ghost small icon" aria-label="Dismiss the hint" on.click={hints.dismiss()}>
      <Icon name={icons.x}/>
    </button>
  </div>
}

fn state_fact(fact: Mark, known: Mark) -> Text {
  verb = if known.extends(fact) { "is" } else { "can only be" }
  "{verb} {describe_half(fact)}"
}

fn describe_half(mark: Mark) -> Text {
  if mark.stop() is some(stop) { return stop.text() }
  if mark.office is some(office) { return "at {office.title}" }
  seal = mark.seal else panic("a hint always says something new")
  "sealed in {seal.name}"
}
