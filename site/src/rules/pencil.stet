// Works the player's rules into a slip, as a clerk would in pencil. Wherever a stop is known in
// full, its rule says something about the next one.
import ./book { Book }
import ./journey { send }
import ./mark { Mark }
import ./slip { Slip, allows_all, explanations_are_possible }
import ./town { Stop }

// How a book contradicts a slip.
pub type Clash =
  | wrong_turn(from: Stop, position: Size)
  | early_delivery(position: Size)
  | early_repeat(position: Size, earlier: Size)

pub type Verdict = open | explained | contradicted(Clash)

// `marks` has what's on the slip, and what has been penciled in.
pub data Workings { marks: List<Mark>, verdict: Verdict }

// The marks keep all that's on the slip, and any other half is what the book says for a whole stop
// that leads there.
spec fn is_accounted_for(marks: [Mark], slip: Slip, book: Book) -> Bool {
  marks.size == slip.marks.size and every position in 0..marks.size {
    mark = marks[position]
    mark.extends(slip.marks[position])
      and (mark.office == slip.marks[position].office or any origin in 0..marks.size {
        slip.position_after(origin) == position
          and marks[origin].stop() is some(from)
          and book.rule(from).office == mark.office
      })
      and (mark.seal == slip.marks[position].seal or any origin in 0..marks.size {
        slip.position_after(origin) == position
          and marks[origin].stop() is some(from)
          and book.rule(from).seal == mark.seal
      })
  }
}

// The clash can be seen in these marks, at the stops that it names.
spec fn is_shown(clash: Clash, marks: [Mark], slip: Slip, book: Book) -> Bool {
  match clash {
    :wrong_turn(from, position) => any origin in 0..marks.size {
      marks[origin].stop() == from
        and from.office != slip.letter.to
        and slip.position_after(origin) == position
        and not marks[position].agrees_with(book.rule(from))
    }
    :early_delivery(position) =>
      position < marks.size and slip.leaves(position) and marks[position].office == slip.letter.to
    :early_repeat(position, earlier) => earlier < position < marks.size
      and marks[position].stop() is not none
      and marks[position] == marks[earlier]
  }
}

pub fn work_through(slip: Slip, book: Book) -> Workings {
  claim (result.verdict is :explained) == slip.is_explained_by(book)
  claim result.marks.size == slip.marks.size

  // Nobody is led astray. If the book can still be filled in to explain the slip, then it isn't
  // said to contradict it, and every pencil mark is true.
  claim every filled: Book {
    if filled.extends(book) and slip.is_explained_by(filled) {
      result.verdict is not :contradicted(_)
        and allows_all(result.marks, send(filled, slip.letter).stops)
    }
  } by {
    explanations_are_possible(slip, book, filled)
  }

  // Even on a disputed slip the pencil invents nothing, and the reason that's given is true.
  claim is_accounted_for(result.marks, slip, book)
  claim if result.verdict is :contradicted(clash) { is_shown(clash, result.marks, slip, book) }

  // The end of a loop can complete a stop near the start, so the slip is gone over twice.
  marks = pencil_in(pencil_in(slip.marks, slip, book), slip, book)
  if slip.is_explained_by(book) { return Workings { marks, verdict: :explained } }
  clash = find_clash(marks, slip, book) else return Workings { marks, verdict: :open }
  Workings { marks, verdict: :contradicted(clash) }
}

fn pencil_in(known: [Mark], slip: Slip, book: Book) -> List<Mark> {
  proved require known.size == slip.marks.size
  claim result.size == known.size
  claim if is_accounted_for(known, slip, book) { is_accounted_for(result, slip, book) }
  claim every stops: List<Stop> {
    if slip.could_be(stops, book) and allows_all(known, stops) { allows_all(result, stops) }
  }

  var marks: List<Mark> = known
  for position in 0..known.size {
    invariant if is_accounted_for(known, slip, book) { is_accounted_for(marks, slip, book) }

    here = marks[position].stop() else continue
    after = slip.position_after(position) else continue
    if marks[after].agrees_with(book.rule(here)) {
      marks[after] = marks[after].filled_from(book.rule(here))
    }
  }

  marks
}

fn find_clash(marks: [Mark], slip: Slip, book: Book) -> Clash? {
  proved require marks.size == slip.marks.size
  claim every stops: List<Stop> {
    if slip.could_be(stops, book) and allows_all(marks, stops) { result is none }
  }

  claim if result is some(clash) { is_shown(clash, marks, slip, book) }

  for position, mark in marks {
    after = slip.position_after(position) else continue
    if mark.office == slip.letter.to { return :early_delivery(position) }
    here = mark.stop() else continue
    if marks[..position].find(mark) is some(earlier) { return :early_repeat(position, earlier) }
    if not marks[after].agrees_with(book.rule(here)) { return :wrong_turn(here, after) }
  }

  none
}
