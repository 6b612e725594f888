// Hints come as memos. One about a slip is stuck to that slip.
import icons { Icon }
import ../rules/hint { Lead }
import ../rules/mark { Mark }
import ../rules/slip { Slip }
import ../rules/town { Stop }
import ../state/hints

pub view MistakeMemo(stop: Stop) {
  <Memo>
    <p>"Your rule for {stop.text()} isn't right."</p>
    <button class="small" on.click={hints.follow()}>"Erase it"</button>
  </Memo>
}

pub view LeadMemo(lead: Lead, slip: Slip) {
  from = lead.finding.position + 1
  to = (slip.position_after(lead.finding.position) else return) + 1

  <Memo>
    if hints.is_spelled_out {
      verb = if lead.is_plain { "is" } else { "can only be" }
      <p>
        "Stop {from} {verb} {lead.finding.stop.text()}, and stop {to} {verb} {describe_half(lead.finding.rule)}."
      </p>
      <button class="small" on.click={hints.follow()}>"Write it in"</button>
    } else {
      <p>
        if lead.is_plain {
          "The step from stop {from} to stop {to} shows something that your book doesn't say yet."
        } else {
          "Think about the step from stop {from} to stop {to}. What would fit the rest of this slip, the map and your rules?"
        }
      </p>
      <button class="small" on.click={hints.ask()}>"Tell me"</button>
    }
  </Memo>
}

view Memo(children: view()) {
  <div id="memo" role="status">
    children()
    <button class="ghost small icon" aria-label="Dismiss the hint" on.click={hints.dismiss()}>
      <Icon name={icons.x}/>
    </button>
  </div>
}

fn describe_half(mark: Mark) -> Text {
  if mark.stop() is some(stop) { return stop.text() }
  if mark.office is some(office) { return "at {office.title}" }
  "sealed in {mark.seal?.name else "wax"}"
}
