// Works the player's rules into a slip, as a clerk would in pencil. Wherever a stop is known in
// full, its rule says something about the next one.
import ./book { Book }
import ./journey { Journey, is_journey, send }
import ./mark { Mark }
import ./puzzle { Puzzle }
import ./slip { Slip, allows_all, explanations_are_possible }
import ./town { Stop }

// How a book contradicts a slip.
pub type Clash =
  | wrong_turn(from: Stop, position: Size)
  | early_delivery(position: Size)
  | early_repeat(position: Size, earlier: Size)

// The stop that doesn't fit, is delivered too early, or repeats.
pub fn Clash.position(self) -> Size {
  match self {
    :wrong_turn(_, position) | :early_delivery(position) | :early_repeat(position, _) => position
  }
}

// When the letter meets a clash. On a complaint, it may take the rule that closes the loop to bring
// one about. That's the rule for `from`, which is the slip's last stop.
pub type Lap = first | second(from: Stop)

pub type Verdict = open | explained | contradicted(Clash, Lap)

// `marks` has what's on the slip, and what has been penciled in.
pub data Workings { marks: List<Mark>, verdict: Verdict }

pub fn work_through(slip: Slip, book: Book) -> Workings {
  claim (result.verdict is :explained) == slip.is_explained_by(book)
  claim result.marks.size == slip.marks.size

  // Nobody is led astray. If the book can still be filled in to explain the slip, then it isn't
  // said to contradict it, and every pencil mark is true.
  claim every filled: Book {
    if filled.extends(book) and slip.is_explained_by(filled) {
      result.verdict is not :contradicted(..)
        and allows_all(result.marks, send(filled, slip.letter).stops)
    }
  } by {
    explanations_are_possible(slip, book, filled)
  }

  // Even on a disputed slip the pencil invents nothing, and the reason that's given is true.
  claim is_accounted_for(result.marks, slip, book)
  claim if result.verdict is :contradicted(clash, _) { is_shown(clash, result.marks, slip, book) }

  // On the first lap it's true of the letter too, whichever way that crosses the gaps in the book.
  claim every stops: List<Stop> {
    if result.verdict is :contradicted(clash, :first) and could_begin(stops, slip, book) {
      befalls(clash, stops, slip, book)
    }
  }

  // A second lap starts from the slip's last stop, by a rule that has been penciled into the loop.
  claim if result.verdict is :contradicted(_, :second(from)) {
    slip.fate is :circling(back_to)
      and result.marks[slip.marks.size - 1].stop() == from
      and not slip.marks[back_to].extends(book.rule(from))
      and result.marks[back_to].extends(book.rule(from))
  }

  // The pencil goes as far as the rules allow, and the first clash is the one that's reported.
  claim is_worked_out(result.marks, slip, book)
  claim if result.verdict is :open {
    every position in 0..slip.marks.size { is_clear(position, result.marks, slip, book) }
  }

  claim if result.verdict is :contradicted(clash, _) { is_first(clash, result.marks, slip, book) }

  first_lap = pencil_in(slip.marks, slip, book)
  marks = go_round_again(first_lap, slip, book)
  if slip.is_explained_by(book) { return Workings { marks, verdict: :explained } }
  clash = find_clash(marks, slip, book) else return Workings { marks, verdict: :open }
  if first_lap[first_lap.size - 1].stop() is some(last)
      and find_clash(first_lap, slip, book) != clash {
    return Workings { marks, verdict: :contradicted(clash, :second(last)) }
  }

  Workings { marks, verdict: :contradicted(clash, :first) }
}

// Goes from the first stop to the last, and leaves out any step back to the start of a loop.
fn pencil_in(known: [Mark], slip: Slip, book: Book) -> List<Mark> {
  proved require known.size == slip.marks.size
  claim result.size == known.size
  claim every position in 0..known.size { result[position].extends(known[position]) }
  claim every position in 0..known.size - 1 { is_carried_on(position, result, slip, book) }
  claim if is_accounted_for(known, slip, book) { is_accounted_for(result, slip, book) }
  claim every stops: List<Stop> {
    if slip.could_be(stops, book) and allows_all(known, stops) { allows_all(result, stops) }
  }

  claim every stops: List<Stop> {
    if could_begin(stops, slip, book) and allows_each(known, stops) { allows_each(result, stops) }
  }

  var marks: List<Mark> = known
  for position in 0..known.size - 1 {
    here = marks[position].stop() else continue
    if marks[position + 1].agrees_with(book.rule(here)) {
      marks[position + 1] = marks[position + 1].filled_from(book.rule(here))
    }
  }

  marks
}

// The end of a loop can complete a stop near the start, and so the stops that follow that one.
fn go_round_again(first_lap: [Mark], slip: Slip, book: Book) -> List<Mark> {
  proved require first_lap.size == slip.marks.size
  proved require every at in 0..first_lap.size - 1 { is_carried_on(at, first_lap, slip, book) }
  claim is_worked_out(result, slip, book)
  claim if is_accounted_for(first_lap, slip, book) { is_accounted_for(result, slip, book) }
  claim every stops: List<Stop> {
    if slip.could_be(stops, book) and allows_all(first_lap, stops) { allows_all(result, stops) }
  }

  var marks: List<Mark> = first_lap
  :circling(back_to) = slip.fate else return marks
  rule = book.rule(marks[marks.size - 1].stop() else return marks)
  if marks[back_to].extends(rule) or not marks[back_to].agrees_with(rule) { return marks }
  marks[back_to] = marks[back_to].filled_from(rule)
  pencil_in(marks, slip, book)
}

fn find_clash(marks: [Mark], slip: Slip, book: Book) -> Clash? {
  proved require marks.size == slip.marks.size
  claim every stops: List<Stop> {
    if slip.could_be(stops, book) and allows_all(marks, stops) { result is none }
  }

  claim if result is some(clash) {
    is_shown(clash, marks, slip, book) and is_first(clash, marks, slip, book)
  }

  claim if result is none {
    every position in 0..marks.size { is_clear(position, marks, slip, book) }
  }

  for position in 0..marks.size {
    invariant every done in 0..position { is_clear(done, marks, slip, book) }

    if clash_at(position, marks, slip, book) is some(clash) { return clash }
  }

  none
}

// What goes wrong as the letter leaves this stop, if anything does.
pub fn clash_at(position: Size, marks: [Mark], slip: Slip, book: Book) -> Clash? {
  require position < marks.size and marks.size == slip.marks.size
  claim (result is none) == is_clear(position, marks, slip, book)
  claim if result is some(clash) { is_shown(clash, marks, slip, book) }

  mark = marks[position]
  after = try slip.position_after(position)
  if mark.office == slip.letter.to { return :early_delivery(position) }
  here = try mark.stop()
  if marks[..position].find(mark) is some(earlier) { return :early_repeat(position, earlier) }
  if not marks[after].agrees_with(book.rule(here)) { return :wrong_turn(here, after) }
  none
}

// The marks keep all that's on the slip, and any other half is what the book says for a whole stop
// that leads there.
spec fn is_accounted_for(marks: [Mark], slip: Slip, book: Book) -> Bool {
  marks.size == slip.marks.size and every position in 0..marks.size {
    mark = marks[position]
    mark.extends(slip.marks[position])
      and (mark.office == slip.marks[position].office or any origin in 0..marks.size {
        slip.position_after(origin) == position
          and marks[origin].stop() is some(from)
          and book.rule(from).office == mark.office
      })
      and (mark.seal == slip.marks[position].seal or any origin in 0..marks.size {
        slip.position_after(origin) == position
          and marks[origin].stop() is some(from)
          and book.rule(from).seal == mark.seal
      })
  }
}

// The clash can be seen in these marks, at the stops that it names.
spec fn is_shown(clash: Clash, marks: [Mark], slip: Slip, book: Book) -> Bool {
  match clash {
    :wrong_turn(from, position) => any origin in 0..marks.size {
      marks[origin].stop() == from
        and from.office != slip.letter.to
        and slip.position_after(origin) == position
        and not marks[position].agrees_with(book.rule(from))
    }
    :early_delivery(position) =>
      position < marks.size and slip.leaves(position) and marks[position].office == slip.letter.to
    :early_repeat(position, earlier) => earlier < position < marks.size
      and marks[position].stop() is not none
      and marks[position] == marks[earlier]
  }
}

// A letter could set out by these stops, and keep to both the slip and the book so far.
spec fn could_begin(stops: [Stop], slip: Slip, book: Book) -> Bool {
  allows_each(slip.marks, stops)
    and (every i in 1..stops.size { book.permits(stops[i - 1], stops[i]) })
}

// Like `allows_all`, for a letter that may not have got to the end.
spec fn allows_each(marks: [Mark], stops: [Stop]) -> Bool {
  stops.size <= marks.size and every i in 0..stops.size { marks[i].allows(stops[i]) }
}

// A letter that sets out by these stops does what the clash says, if it gets that far.
spec fn befalls(clash: Clash, stops: [Stop], slip: Slip, book: Book) -> Bool {
  match clash {
    :wrong_turn(from, position) => any origin in 0..slip.marks.size {
      slip.position_after(origin) == position
        and if origin < stops.size {
          stops[origin] == from
            and if position < stops.size { not book.rule(from).allows(stops[position]) }
        }
    }
    :early_delivery(position) => if position < stops.size {
      stops[position].office == slip.letter.to
    }
    :early_repeat(position, earlier) => if position < stops.size {
      earlier < position and stops[position] == stops[earlier]
    }
  }
}

// The rule for this stop has been penciled into the next one, unless they disagree.
spec fn is_carried_on(position: Size, marks: [Mark], slip: Slip, book: Book) -> Bool {
  if position >= marks.size { return true }
  here = marks[position].stop() else return true
  after = slip.position_after(position) else return true
  marks[after].extends(book.rule(here)) or not marks[after].agrees_with(book.rule(here))
}

spec fn is_worked_out(marks: [Mark], slip: Slip, book: Book) -> Bool {
  every position in 0..marks.size { is_carried_on(position, marks, slip, book) }
}

// Nothing goes wrong as the letter leaves this stop.
spec fn is_clear(position: Size, marks: [Mark], slip: Slip, book: Book) -> Bool {
  after = slip.position_after(position) else return true
  if marks[position].office == slip.letter.to { return false }
  here = marks[position].stop() else return true
  marks[after].agrees_with(book.rule(here))
    and every earlier in 0..position { marks[earlier] != marks[position] }
}

// Nothing goes wrong before the stop where this clash arises.
spec fn is_first(clash: Clash, marks: [Mark], slip: Slip, book: Book) -> Bool {
  any origin in 0..marks.size {
    (every position in 0..origin { is_clear(position, marks, slip, book) }) and match clash {
      :wrong_turn(from, position) => marks[origin].stop() == from
        and slip.position_after(origin) == position
        and every earlier in 0..origin { marks[earlier] != marks[origin] }
      :early_delivery(position) => position == origin
      :early_repeat(position, _) => position == origin
    }
  }
}

// A test letter bears a dispute out. Unless an unfinished rule holds it up on the way, it does just
// what the dispute says, at just that stop.
pub proof fn disputes_come_true(slip: Slip, book: Book) {
  require slip.marks[0].stop() == slip.letter.start

  spec workings = work_through(slip, book)
  spec journey = send(book, slip.letter)
  spec held_before = if journey.fate is :held { journey.stops.size } else { slip.marks.size }
  claim if workings.verdict is :contradicted(:early_delivery(position), _)
      and position < held_before {
    journey.fate is :delivered and journey.stops.size == position + 1
  }

  claim if workings.verdict is :contradicted(:early_repeat(position, earlier), _)
      and position < held_before {
    journey.fate == :circling(earlier) and journey.stops.size == position
  }

  claim if workings.verdict is :contradicted(:wrong_turn(from, position), _) {
    any origin in 0..slip.marks.size {
      slip.position_after(origin) == position
        and if origin < held_before {
          origin < journey.stops.size and journey.stops[origin] == from
        }
    }
  }

  prove every count in 0..slip.marks.size {
    if every position in 0..count { is_clear(position, workings.marks, slip, book) } {
      keeps_to(journey, workings.marks, count)
    }
  } by {
    letter_keeps_to_the_pencil(workings.marks, slip, book, journey, count)
  }
}

// The letter makes the stops that are marked, up to and including this position, unless it's held
// first. The last may be a repeat.
spec fn keeps_to(journey: Journey, marks: [Mark], position: Size) -> Bool {
  (every i in 0..min(position + 1, journey.stops.size) { marks[i].stop() == journey.stops[i] })
    and (position < journey.stops.size
      or journey.fate is :held
      or (journey.fate is :circling(back_to)
        and position == journey.stops.size
        and marks[position] == marks[back_to]))
}

proof fn letter_keeps_to_the_pencil(
  marks: [Mark],
  slip: Slip,
  book: Book,
  journey: Journey,
  count: Size,
) {
  require is_journey(journey, book, slip.letter)
  require count < marks.size
    and marks.size == slip.marks.size
    and marks[0].stop() == slip.letter.start
  require is_worked_out(marks, slip, book)
  require every position in 0..count { is_clear(position, marks, slip, book) }
  claim keeps_to(journey, marks, count)

  if count > 0 {
    letter_keeps_to_the_pencil(marks, slip, book, journey, count - 1)
    prove is_clear(count - 1, marks, slip, book) and is_carried_on(count - 1, marks, slip, book)
  }
}

// A slip is only left undecided while its letter is held at an unfinished rule.
proof fn only_held_letters_are_undecided(slip: Slip, book: Book) {
  require slip.marks[0].stop() == slip.letter.start
  require if slip.fate is :delivered { slip.marks[slip.marks.size - 1].office == slip.letter.to }

  spec workings = work_through(slip, book)
  spec journey = send(book, slip.letter)
  claim if workings.verdict is :open { journey.fate is :held }

  if workings.verdict is :open {
    letter_keeps_to_the_pencil(workings.marks, slip, book, journey, slip.marks.size - 1)
    prove is_clear(slip.marks.size - 1, workings.marks, slip, book)
  }
}

// So a full book leaves every slip of a case either explained or disputed.
pub proof fn full_books_decide_every_slip(puzzle: Puzzle, book: Book, slip: Slip) {
  require puzzle.slips.has(slip) and book.extends(puzzle.printed)
  require every stop: Stop {
    if Int(stop.seal) < book.seal_count { book.next(stop) is not none }
  }

  claim work_through(slip, book).verdict is not :open

  explanations_are_possible(slip, puzzle.solution, puzzle.solution)
  only_held_letters_are_undecided(slip, book)
}
