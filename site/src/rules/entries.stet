// What the player has written, apart from what came printed.
import ./book { Book }
import ./mark { Mark }
import ./town { Stop }

pub data Entry { stop: Stop, rule: Mark }

// The printed book with the entries written in. An entry that's unlawful, or that would replace a
// printed rule, is left out.
pub fn fill_in(printed: Book, entries: [Entry]) -> Book {
  claim result.extends(printed)

  var book = printed
  for entry in entries {
    if printed.rule(entry.stop).is_blank() { book.write(entry.stop, entry.rule) }
  }

  book
}

// The entries with one rule replaced. A blank rule needs no entry.
pub fn with_rule(entries: [Entry], stop: Stop, rule: Mark) -> List<Entry> {
  var changed = entries.filter(entry => entry.stop != stop)
  if not rule.is_blank() { changed.push(Entry { stop, rule }) }
  changed
}
