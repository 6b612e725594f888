// What becomes of a letter. It's passed on, a rule at a time, until it reaches the office that it's
// addressed to.
import ./book { Book }
import ./town { Office, Stop }

pub data Letter { start: Stop, to: Office }

// A circling letter goes from its last stop back to an earlier one, whose position is `back_to`. A
// letter is held at a stop whose rule hasn't been written in full.
pub type Fate = delivered | circling(back_to: Size) | held

// No stop is listed twice, so a circling letter's stops end just before its first repeat.
pub data Journey { stops: List<Stop>, fate: Fate }

// The stops start where the letter does and follow the book, with no repeat and no earlier
// delivery.
pub spec fn is_route(stops: [Stop], book: Book, letter: Letter) -> Bool {
  stops.size >= 1
    and stops[0] == letter.start
    and (every i in 1..stops.size { book.next(stops[i - 1]) == stops[i] })
    and (every i in 0..stops.size - 1 { stops[i].office != letter.to })
    and (every j in 0..stops.size {
      every i in 0..j { stops[i] != stops[j] }
    })
}

pub spec fn is_journey(journey: Journey, book: Book, letter: Letter) -> Bool {
  if not is_route(journey.stops, book, letter) { return false }
  last = journey.stops[journey.stops.size - 1]
  match journey.fate {
    :delivered => last.office == letter.to
    :circling(back_to) => last.office != letter.to
      and back_to < journey.stops.size
      and book.next(last) == journey.stops[back_to]
    :held => last.office != letter.to and book.next(last) is none
  }
}

pub fn send(book: Book, letter: Letter) -> Journey {
  claim is_journey(result, book, letter)
  claim terminates
  claim never panics

  var stops: List<Stop> = [letter.start]
  loop {
    invariant is_route(stops, book, letter)
    decreases 36 - stops.size

    here = stops[stops.size - 1]
    if here.office == letter.to { return Journey { stops, fate: :delivered } }
    next = book.next(here) else return Journey { stops, fate: :held }
    if stops.find(next) is some(back_to) { return Journey { stops, fate: :circling(back_to) } }
    stops.push(next)

    // There are only 36 pairs of an office and a seal, so the stops can't stay different for long.
    proof pigeonhole_in_range(stops, stop => Int(stop.office) * 4 + Int(stop.seal), 0, 36)
  }
}

// Where the letter is after this many hops. It's none before it's posted, and after it has stopped.
pub fn Journey.stop_after(self, hops: Int) -> Stop? {
  if @fate is :circling(back_to) and hops >= @stops.size {
    return @stops.get(back_to + (hops - back_to) % (@stops.size - back_to))
  }

  @stops.get(hops)
}

// Where the letter is after so many hops, if it's still in the tubes or has only just stopped. This
// follows the rules one by one, and knows nothing about repeats.
pub spec fn whereabouts(book: Book, letter: Letter, hops: Int) -> Stop? {
  if hops <= 0 { return letter.start }
  before = try whereabouts(book, letter, hops - 1)
  if before.office == letter.to { return none }
  book.next(before)
}

// A letter that's reported to be circling is still on the move after any number of hops. Any other
// letter has stopped by the end of its list. So a letter circles forever exactly when it repeats an
// office with the same seal.
pub proof fn circles_forever_exactly_when_it_repeats(book: Book, letter: Letter, hops: Size) {
  spec journey = send(book, letter)
  claim if journey.fate is :circling(_) {
    whereabouts(book, letter, hops) is some(stop) and stop.office != letter.to
  }

  claim if journey.fate is not :circling(_) and hops >= journey.stops.size {
    whereabouts(book, letter, hops) is none
  }

  follows_its_stops(book, letter, journey, hops)
}

proof fn follows_its_stops(book: Book, letter: Letter, journey: Journey, hops: Int) {
  require is_journey(journey, book, letter) and hops >= 0
  claim if hops < journey.stops.size {
    whereabouts(book, letter, hops) == journey.stops[hops]
  } else if journey.fate is :circling(_) {
    whereabouts(book, letter, hops) is some(stop) and journey.stops.has(stop)
  } else {
    whereabouts(book, letter, hops) is none
  }

  if hops > 0 { follows_its_stops(book, letter, journey, hops - 1) }
}

// A letter has only one journey through a book.
pub proof fn journey_is_unique(journey: Journey, book: Book, letter: Letter) {
  require is_journey(journey, book, letter)
  claim journey == send(book, letter)

  spec sent = send(book, letter)
  prove every i in 0..min(journey.stops.size, sent.stops.size) { journey.stops[i] == sent.stops[i] }
}
