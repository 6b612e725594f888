// A short way to write stops in tests. "Br" is Bells under red, and the other seals are b for blue,
// y for gold and g for green. A dot stands for a half that's missing.
import ./book { Book }
import ./entries { Entry }
import ./journey { Fate, Letter }
import ./mark { Mark }
import ./note { Jotting, Note, Place }
import ./slip { Slip }
import ./town { Office, Seal, SealCount, Stop }

pub fn mark(word: Str) -> Mark {
  Mark {
    office: Office.all.first_where(office => word.starts_with(office.initial)),
    seal: "rbyg".bytes.find(word[1]).map(at => Seal.all[at]),
  }
}

pub fn stop(word: Str) -> Stop { mark(word).stop() else panic("{word} isn't a whole stop") }

pub fn marks(words: Str) -> List<Mark> { words.words().list().map(word => mark(word)) }

pub fn stops(words: Str) -> List<Stop> { words.words().list().map(word => stop(word)) }

// Reads rules such as "Ar>Bb Bb>C.".
pub fn entries_of(rules: Str) -> List<Entry> {
  rules.words().list().map(rule => {
    (from, some(to)) = rule.cut('>') else panic("{rule} isn't a rule")
    Entry { stop: stop(from), rule: mark(to) }
  })
}

pub fn book_of(seal_count: SealCount, rules: Str) -> Book { book_with(Book(seal_count), rules) }

pub fn book_with(take book: Book, rules: Str) -> Book {
  for entry in entries_of(rules) {
    if not book.write(entry.stop, entry.rule) {
      panic("the rule for {entry.stop.text()} is not lawful")
    }
  }

  book
}

pub fn slip_of(words: Str, to: Office, fate: Fate = :delivered) -> Slip {
  Slip { letter: Letter { start: stop(words[..2]), to }, marks: marks(words), fate }
}

pub fn spelled(written: [Mark]) -> Text {
  written
    .map(mark => {
      seal = mark.seal.map(seal => ["r", "b", "y", "g"][Int(seal)])
      "{mark.office?.initial else "."}{seal else "."}"
    })
    .join(" ")
}

// Reads shortlists such as "AErb". A dot is a blank note.
pub fn note(word: Str) -> Note {
  Note {
    offices: Office.all.filter(office => word.contains(office.initial)),
    seals: Seal.all.filter(seal => word.contains(["r", "b", "y", "g"][Int(seal)])),
  }
}

// Reads "1.5" as slip 1, stop 5, counting from one as the page does.
pub fn place(word: Str) -> Place {
  [slip, stop] =
    word.split('.').list().filter_map(number => number.to_int()) else panic("{word} isn't a place")
  Place { slip: slip - 1, position: stop - 1 }
}

// Reads notes such as "1.5=AErb 2.2=b".
pub fn jottings(words: Str) -> List<Jotting> {
  words.words().list().map(word => {
    (where_to, some(choices)) = word.cut('=') else panic("{word} isn't a note")
    Jotting { place: place(where_to), note: note(choices) }
  })
}
