// Reasons about slips as a person would: a slip at a time, by ruling things out, and with no
// guessing. All that it carries from one slip to the next is what can be written in the book.
import ./book { Book }
import ./journey { send }
import ./mark { Mark }
import ./slip { Slip, explanations_are_possible }
import ./town { Stop }

// For each position on a slip, the stops that haven't been ruled out.
type Shortlists = List<List<Stop>>

// Nothing has been ruled out that could have happened.
spec fn is_sound(shortlists: Shortlists, slip: Slip, book: Book) -> Bool {
  shortlists.size == slip.marks.size and every stops: List<Stop> {
    if slip.could_be(stops, book) {
      every i in 0..stops.size { shortlists[i].has(stops[i]) }
    }
  }
}

fn shortlist_stops(slip: Slip, book: Book) -> Shortlists {
  claim is_sound(result, slip, book)

  var shortlists = read_marks(slip, book)
  loop {
    // Each round only drops stops that couldn't have happened.
    invariant is_sound(shortlists, slip, book)

    size_before = shortlists.sum(stops => stops.size)
    for position in 0..slip.marks.size {
      drop_dead_ends(edit shortlists, position, slip, book)
      drop_repeats(edit shortlists, position, slip, book)
    }

    if shortlists.sum(stops => stops.size) == size_before { return shortlists }
  }
}

// A stop has to match its mark, and a letter is never passed on by the office that it's addressed
// to.
fn read_marks(slip: Slip, book: Book) -> Shortlists {
  claim is_sound(result, slip, book)

  in_use = book.stops()
  List.filled_by(
    slip.marks.size,
    position => in_use.filter(
      stop => slip.marks[position].allows(stop)
        and not (slip.leaves(position) and stop.office == slip.letter.to)
    ),
  )
}

// A stop has to lead to one of those that may come next, and each of those needs a stop to come
// from.
fn drop_dead_ends(edit shortlists: Shortlists, position: Size, slip: Slip, book: Book) {
  proved require is_sound(shortlists, slip, book) and position < slip.marks.size
  claim is_sound(shortlists, slip, book)

  after = slip.position_after(position) else return
  origins = shortlists[position].filter(from => shortlists[after].any(to => book.permits(from, to)))
  targets = shortlists[after].filter(to => origins.any(from => book.permits(from, to)))
  shortlists[position] = origins
  shortlists[after] = targets
}

// Once a stop is certain it can't be anywhere else on the slip, or the letter would have circled
// there.
fn drop_repeats(edit shortlists: Shortlists, position: Size, slip: Slip, book: Book) {
  proved require is_sound(shortlists, slip, book) and position < slip.marks.size
  claim is_sound(shortlists, slip, book)

  if shortlists[position].size != 1 { return }
  certain = shortlists[position][0]
  for other in 0..slip.marks.size {
    if other != position {
      shortlists[other] = shortlists[other].filter(stop => stop != certain)
    }
  }
}

// What all of these stops have in common.
fn common_mark(stops: [Stop]) -> Mark {
  claim every stop in stops { result.allows(stop) }

  first = stops.first() else return Mark {}
  Mark {
    office: if stops.all(stop => stop.office == first.office) { first.office } else { none },
    seal: if stops.all(stop => stop.seal == first.seal) { first.seal } else { none },
  }
}

// The slip's stop at `position` can only be `stop`, and the one at `next_position` has to fit
// `rule`.
pub data Finding { position: Size, next_position: Size, stop: Stop, rule: Mark }

pub spec fn is_forced(finding: Finding, slip: Slip, book: Book) -> Bool {
  every filled: Book {
    if filled.extends(book) and slip.is_explained_by(filled) { finding.is_true_of(slip, filled) }
  }
}

// In this book the slip's letter takes the very step that the finding names, by the rule that it
// gives.
pub spec fn Finding.is_true_of(self, slip: Slip, book: Book) -> Bool {
  stops = send(book, slip.letter).stops
  @position < stops.size
    and @next_position < stops.size
    and stops[@position] == @stop
    and @stop.office != slip.letter.to
    and book.next(@stop) == stops[@next_position]
    and book.rule(@stop).extends(@rule)
}

// What this slip settles that the book doesn't yet say.
pub fn findings(slip: Slip, book: Book) -> List<Finding> {
  claim every finding in result { is_forced(finding, slip, book) }
  claim every finding in result { not book.rule(finding.stop).extends(finding.rule) }

  shortlists = shortlist_stops(slip, book)
  var found = List<Finding>()
  for position, shortlist in shortlists {
    after = slip.position_after(position) else continue
    [stop] = shortlist else continue
    rule = common_mark(shortlists[after])
    if book.rule(stop).extends(rule) { continue }
    finding = Finding { position, next_position: after, stop, rule }
    prove every filled: Book {
      if filled.extends(book) and slip.is_explained_by(filled) { finding.is_true_of(slip, filled) }
    } by {
      explanations_are_possible(slip, book, filled)
    }

    found.push(finding)
  }

  found
}

pub spec fn explains_all(book: Book, slips: [Slip]) -> Bool {
  every slip in slips { slip.is_explained_by(book) }
}

// Every way to fill in `printed` that explains the slips says all that `book` does.
pub spec fn follows_from(book: Book, printed: Book, slips: [Slip]) -> Bool {
  book.extends(printed) and every filled: Book {
    if filled.extends(printed) and explains_all(filled, slips) { filled.extends(book) }
  }
}

// Fills in as much of the book as the slips settle.
pub fn deduce(printed: Book, slips: [Slip]) -> Book {
  claim follows_from(result, printed, slips)

  var book = printed
  loop {
    // Each finding is forced, so it can be built on as if it had been printed.
    invariant follows_from(book, printed, slips)

    before = copy book
    for slip in slips { book = with_findings(book, slip) }

    if book == before { return book }
  }
}

fn with_findings(book: Book, slip: Slip) -> Book {
  claim follows_from(result, book, [slip])

  var fuller = book
  for finding in findings(slip, book) {
    fuller.write(finding.stop, fuller.rule(finding.stop).filled_from(finding.rule))
  }

  fuller
}
