// What the player has written, apart from what came printed.
import ./book { Book, is_lawful }
import ./mark { Mark }
import ./town { Stop }

pub data Entry { stop: Stop, rule: Mark }

// What the entries say for this stop. Saved text could hold several, and the last lawful one
// counts.
spec fn entered(entries: [Entry], stop: Stop, printed: Book) -> Mark {
  entry = entries
      .filter(entry => entry.stop == stop and is_lawful(printed.seal_count, stop, entry.rule))
      .last()
    else return Mark {}
  entry.rule
}

// The printed book with the entries written in. An entry that's unlawful, or that would replace a
// printed rule, is left out.
pub fn fill_in(printed: Book, entries: [Entry]) -> Book {
  claim result.extends(printed)
  claim every stop: Stop {
    result.rule(stop)
      == if printed.rule(stop).is_blank() {
        entered(entries, stop, printed)
      } else {
        printed.rule(stop)
      }
  }

  var book = printed
  for entry in entries {
    if printed.rule(entry.stop).is_blank() { book.write(entry.stop, entry.rule) }
  }

  book
}

// The entries with one rule replaced. A blank rule needs no entry.
pub fn with_rule(entries: [Entry], stop: Stop, rule: Mark) -> List<Entry> {
  // The saved work doesn't grow as a rule is rewritten.
  claim result.count(entry => entry.stop == stop) == if rule.is_blank() { 0 } else { 1 }

  var changed = entries.filter(entry => entry.stop != stop)
  if not rule.is_blank() { changed.push(Entry { stop, rule }) }
  changed
}

// Whatever was saved before, a lawful rule that's written in a blank, or erased from it, reaches
// the book, and no other rule changes.
pub proof fn writing_reaches_the_book(printed: Book, entries: [Entry], stop: Stop, rule: Mark) {
  require printed.rule(stop).is_blank() and is_lawful(printed.seal_count, stop, rule)

  spec before = fill_in(printed, entries)
  spec after = fill_in(printed, with_rule(entries, stop, rule))
  claim after.rule(stop) == rule
  claim every other: Stop { other == stop or after.rule(other) == before.rule(other) }

  prove every other: Stop {
    if other != stop {
      entered(with_rule(entries, stop, rule), other, printed) == entered(entries, other, printed)
    }
  } by {
    others_are_kept(entries, stop, other, printed)
  }
}

proof fn others_are_kept(entries: [Entry], stop: Stop, other: Stop, printed: Book) {
  require other != stop
  claim entered(entries.filter(entry => entry.stop != stop), other, printed)
    == entered(entries, other, printed)

  if entries.size > 0 {
    others_are_kept(entries[..entries.size - 1], stop, other, printed)
  }
}
