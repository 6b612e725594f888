import ./book { Book }
import ./journey { Fate, Journey, Letter, journey_is_unique, send }
import ./mark { Mark }
import ./town { Stop }

// The record of one letter, with a mark for each stop. If the letter circled, it's a complaint.
pub data Slip { letter: Letter, marks: List<Mark>, fate: Fate }
  where marks.size >= 2 and fate != :held and stays_within(fate, marks.size)

fn stays_within(fate: Fate, stop_count: Size) -> Bool {
  if fate is :circling(back_to) { back_to < stop_count } else { true }
}

// The position of the stop that the letter went to from this one.
pub fn Slip.position_after(self, position: Size) -> Size? {
  if position < @marks.size - 1 { return position + 1 }
  if @fate is :circling(back_to) { back_to } else { none }
}

// Whether the letter left the stop at this position, which it didn't if it was delivered there.
pub fn Slip.leaves(self, position: Size) -> Bool { @position_after(position) is not none }

pub fn Slip.describes(self, journey: Journey) -> Bool {
  claim result == (journey.fate == @fate and allows_all(@marks, journey.stops))

  if journey.fate != @fate or journey.stops.size != @marks.size { return false }
  for position, mark in @marks {
    if not mark.allows(journey.stops[position]) { return false }
  }

  true
}

// Whether the book sends the letter just as the slip says.
pub fn Slip.is_explained_by(self, book: Book) -> Bool { @describes(send(book, @letter)) }

pub spec fn allows_all(marks: [Mark], stops: [Stop]) -> Bool {
  marks.size == stops.size and every i in 0..marks.size { marks[i].allows(stops[i]) }
}

// Whether nothing on the slip or in the book rules out these stops. All reasoning about a slip's
// missing stops starts from here.
pub spec fn Slip.could_be(self, stops: [Stop], book: Book) -> Bool {
  if not allows_all(@marks, stops) { return false }
  are_all_different = every j in 0..stops.size {
    every i in 0..j { stops[i] != stops[j] }
  }

  are_all_passed_on = every i in 0..stops.size {
    if @position_after(i) is some(after) {
      stops[i].office != @letter.to and book.permits(stops[i], stops[after])
    }
  }

  are_all_in_use = every stop in stops { Int(stop.seal) < book.seal_count }
  are_all_different and are_all_in_use and are_all_passed_on
}

// However a book is filled in to explain a slip, the letter's stops are ones that `could_be`
// allows.
pub proof fn explanations_are_possible(slip: Slip, book: Book, filled: Book) {
  require filled.extends(book) and slip.is_explained_by(filled)
  claim slip.could_be(send(filled, slip.letter).stops, book)
}

// Writing more rules never spoils an explanation.
pub proof fn explanations_last(slip: Slip, book: Book, fuller: Book) {
  require fuller.extends(book) and slip.is_explained_by(book)
  claim slip.is_explained_by(fuller)

  journey_is_unique(send(book, slip.letter), fuller, slip.letter)
}
