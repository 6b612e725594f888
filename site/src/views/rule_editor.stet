import icons { Icon }
import ../rules/town { Stop }
import ../state/desk
import ../state/editor
import ../state/moves
import ./note_editor { NoteEditor }
import ./wax { Wax }
import ./words { arrow }

pub view RuleEditor() {
  if editor.rule_for is some(stop) {
    <section class="editor paper" aria-label="The open rule">
      <header>
        <Wax seal={stop.seal}/>
        <h3>"When {stop.office.title} gets a {stop.seal.name} seal…"</h3>
        if desk.is_printed(stop) {
          <span class="rubber-stamp">"Printed"</span>
        } else {
          <button
            class="ghost small"
            disabled={desk.book.rule(stop).is_blank()}
            on.click={moves.erase_rule()}
          >
            <Icon name={icons.eraser}/>"Erase"
          </button>
        }
        if editor.rule_opened_at is some(place) and desk.takes_notes(place) {
          <button
            class="ghost small"
            aria-label="Notes on stop {place.position + 1}"
            on.click={editor.open_notes(place)}
          >
            <Icon name={icons.sticky_note}/>"Notes"
          </button>
        }
        <button class="ghost small icon" aria-label="Close the rule" on.click={editor.close()}>
          <Icon name={icons.x}/>
        </button>
      </header>
      <Choices stop={stop}/>
    </section>
  } else if editor.notes_for is some(place) {
    <NoteEditor place={place}/>
  } else if not desk.is_solved {
    <p class="prompt">
      "Each ministry reads a letter's seal, replaces it, and sends the letter next door. "
      "Pick a blank in the book, or a whole stop on a slip, and write where that letter goes next. "
      "Pick any other stop to take notes on it."
    </p>
  }
}

// Pressing a choice a second time takes it back.
view Choices(stop: Stop) {
  live rule = desk.book.rule(stop)

  <div class="choices" role="group" aria-labelledby="send-to">
    <span id="send-to">"send it to"</span>
    for office in stop.office.neighbors() {
      <button
        aria-label="Send to {office.title}"
        aria-pressed={@rule.office == office}
        disabled={desk.is_printed(stop)}
        on.click={moves.write_office(if @rule.office == office { none } else { office })}
      >
        <span class="arrow">{arrow(stop.office, office)}</span>
        {office.title}
      </button>
    }
  </div>
  <div class="choices" role="group" aria-labelledby="reseal-in">
    <span id="reseal-in">"resealed in"</span>
    for seal in desk.book.seals() {
      <button
        aria-label="Reseal in {seal.name}"
        aria-pressed={@rule.seal == seal}
        disabled={desk.is_printed(stop)}
        on.click={moves.write_seal(if @rule.seal == seal { none } else { seal })}
      >
        <Wax seal={seal}/>
        {seal.title}
      </button>
    }
  </div>
}
