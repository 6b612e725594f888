import icons { Icon }
import ../rules/note { Choice, Place }
import ../rules/town { Office }
import ../state/desk
import ../state/editor
import ../state/moves
import ./wax { Wax }

pub view NoteEditor(place: Place) {
  live shown = if desk.is_explained(place.slip) { [] } else { desk.notes.get(place.slip) else [] }

  <section id="open-stop" class="editor paper" aria-label="The open stop">
    <header>
      <h3>"Slip {place.slip + 1}, stop {place.position + 1}"</h3>
      <button
        class="ghost small"
        disabled={@shown.get(place.position)?.is_blank() else true}
        on.click={moves.clear_stop(place)}
      >
        "Clear stop"
      </button>
      <button
        class="ghost small"
        disabled={@shown.all(note => note.is_blank())}
        on.click={moves.clear_slip(place.slip)}
      >
        "Clear slip"
      </button>
      <button
        class="ghost small icon"
        aria-label="Close the stop"
        on.click={editor.close_notes(place)}
      >
        <Icon name={icons.x}/>
      </button>
    </header>
    if desk.takes_notes(place) {
      <Shortlists place={place}/>
    } else if desk.is_explained(place.slip) {
      <p>"Your book explains this slip, so it needs no notes."</p>
    } else {
      <p>"The Post Office recorded all of this stop, so it needs no notes."</p>
    }
  </section>
}

// The ministries are laid out as they are on the map.
view Shortlists(place: Place) {
  <div class="shortlists">
    <div class="choices offices" role="group" aria-label="Ministries that it may be">
      for office in Office.all {
        <Candidate place={place} choice={:office(office)} name={office.title}>
          {office.title}
        </Candidate>
      }
    </div>
    <div class="choices seals" role="group" aria-label="Seals that it may have">
      for seal in desk.book.seals() {
        <Candidate place={place} choice={:seal(seal)} name={seal.name}>
          <Wax seal={seal}/>
          {seal.title}
        </Candidate>
      }
    </div>
  </div>
}

view Candidate(place: Place, choice: Choice, name: Str, children: view()) {
  <button
    aria-label="Shortlist {name}"
    aria-pressed={desk.note_on(place).has(choice)}
    disabled={not desk.can_shortlist(place, choice)}
    on.click={moves.toggle_shortlisted(place, choice)}
  >
    children()
  </button>
}
