// The player's notes on the slips.
import ./journey { send }
import ./mark { Mark }
import ./puzzle { Puzzle }
import ./town { Office, Seal }

// A shortlist for each half of a stop. An empty one says nothing.
pub data Note { offices: List<Office> = [], seals: List<Seal> = [] }

pub type Choice = office(Office) | seal(Seal)

// A stop on one of a case's slips, counting from 0. Saved text could name one that isn't there.
pub data Place { slip: Int, position: Int }

// A note, as it's saved. In the code, `jottings` is always a list of these, and `notes` has a Note
// for each stop, as `lay_out` gives them.
pub data Jotting { place: Place, note: Note }

pub fn Note.is_blank(self) -> Bool { @offices.is_empty() and @seals.is_empty() }

pub fn Note.has(self, choice: Choice) -> Bool {
  match choice {
    :office(office) => @offices.has(office)
    :seal(seal) => @seals.has(seal)
  }
}

// Whether neither shortlist leaves out a half that the mark has.
pub fn Note.fits(self, mark: Mark) -> Bool {
  claim result
    == ((mark.office is none
        or @offices.size == 0
        or any office in @offices { mark.office == office })
      and (mark.seal is none or @seals.size == 0 or any seal in @seals { mark.seal == seal }))

  if mark.office is some(office) and not (@offices.is_empty() or @offices.has(office)) {
    return false
  }

  if mark.seal is some(seal) and not (@seals.is_empty() or @seals.has(seal)) { return false }
  true
}

// The halves whose shortlists are down to one.
pub fn Note.sole_choices(self) -> Mark {
  claim every office: Office { (result.office == office) == (@offices == [office]) }
  claim every seal: Seal { (result.seal == seal) == (@seals == [seal]) }

  Mark {
    office: if @offices is [office] { office } else { none },
    seal: if @seals is [seal] { seal } else { none },
  }
}

// Adds the choice, or takes it off again.
pub fn Note.toggled(self, choice: Choice) -> Note {
  claim every other: Choice { result.has(other) == (@has(other) != (other == choice)) }

  Note {
    offices: Office.all.filter(office => @offices.has(office) != (choice == :office(office))),
    seals: Seal.all.filter(seal => @seals.has(seal) != (choice == :seal(seal))),
  }
}

// The same choices, once each and in the book's order.
fn Note.tidied(self) -> Note {
  claim every choice: Choice { result.has(choice) == @has(choice) }

  Note {
    offices: Office.all.filter(office => @offices.has(office)),
    seals: Seal.all.filter(seal => @seals.has(seal)),
  }
}

// Only a half that the Post Office didn't record has a shortlist, and only of the case's seals.
pub fn is_allowed(puzzle: Puzzle, place: Place, note: Note) -> Bool {
  claim result
    == (puzzle.slips.get(place.slip)?.marks.get(place.position) is some(mark)
      and (every office: Office {
        if note.offices.has(office) { mark.office is none }
      })
      and (every seal: Seal {
        if note.seals.has(seal) { mark.seal is none and puzzle.printed.seals().has(seal) }
      }))

  slip = puzzle.slips.get(place.slip) else return false
  recorded = slip.marks.get(place.position) else return false
  (recorded.office is none or note.offices.is_empty())
    and (recorded.seal is none or note.seals.is_empty())
    and note.seals.all(seal => Int(seal) < puzzle.printed.seal_count)
}

// Saved text could hold several notes for a stop, and the last that's allowed counts.
pub fn note_at(puzzle: Puzzle, jottings: [Jotting], place: Place) -> Note {
  claim result.is_blank() or is_allowed(puzzle, place, result)

  last_allowed(puzzle, jottings, place).tidied()
}

fn last_allowed(puzzle: Puzzle, jottings: [Jotting], place: Place) -> Note {
  jotting = jottings
      .filter(jotting => jotting.place == place and is_allowed(puzzle, place, jotting.note))
      .last()
    else return Note {}
  jotting.note
}

// A note for each stop of each slip.
pub fn lay_out(puzzle: Puzzle, jottings: [Jotting]) -> List<List<Note>> {
  claim result.size == puzzle.slips.size
  claim every slip in 0..result.size {
    result[slip].size == puzzle.slips[slip].marks.size and every position in 0..result[slip].size {
      result[slip][position] == note_at(puzzle, jottings, Place { slip, position })
    }
  }

  List.filled_by(
    puzzle.slips.size,
    slip => List.filled_by(
      puzzle.slips[slip].marks.size,
      position => note_at(puzzle, jottings, Place { slip, position }),
    ),
  )
}

// A note is wrong if it leaves out what really happened at its stop.
pub fn is_wrong(puzzle: Puzzle, jottings: [Jotting], place: Place) -> Bool {
  spec note = note_at(puzzle, jottings, place)
  claim result
    == (puzzle.slips.get(place.slip) is some(noted)
      and send(puzzle.solution, noted.letter).stops.get(place.position) is some(stop)
      and ((note.offices.size > 0 and not note.offices.has(stop.office))
        or (note.seals.size > 0 and not note.seals.has(stop.seal))))

  slip = puzzle.slips.get(place.slip) else return false
  real = send(puzzle.solution, slip.letter).stops.get(place.position) else return false
  not note_at(puzzle, jottings, place).fits(Mark.of(real))
}

// The jottings with one stop's note replaced. A blank note needs no jotting.
pub fn with_note(jottings: [Jotting], place: Place, note: Note) -> List<Jotting> {
  // The saved work doesn't grow as a note is rewritten.
  claim result.count(jotting => jotting.place == place) == if note.is_blank() { 0 } else { 1 }

  var changed = jottings.filter(jotting => jotting.place != place)
  if not note.is_blank() { changed.push(Jotting { place, note }) }
  changed
}

// Whatever was saved before, an allowed note reaches its stop, and no other note changes.
pub proof fn notes_reach_their_stops(
  puzzle: Puzzle,
  jottings: [Jotting],
  place: Place,
  note: Note,
  other: Place,
) {
  require is_allowed(puzzle, place, note) and other != place

  spec after = with_note(jottings, place, note)
  claim every choice: Choice {
    note_at(puzzle, after, place).has(choice) == note.has(choice)
  }

  claim note_at(puzzle, after, other) == note_at(puzzle, jottings, other)

  others_are_kept(puzzle, jottings, place, other)
}

proof fn others_are_kept(puzzle: Puzzle, jottings: [Jotting], place: Place, other: Place) {
  require other != place
  claim last_allowed(puzzle, jottings.filter(jotting => jotting.place != place), other)
    == last_allowed(puzzle, jottings, other)

  if jottings.size > 0 {
    others_are_kept(puzzle, jottings[..jottings.size - 1], place, other)
  }
}
