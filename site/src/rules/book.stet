import ./mark { Mark }
import ./town { Office, Seal, SealCount, Stop }

// The table of offices against seals. It has one place for each pair, so the same office and seal
// always produce the same result. A rule may be blank, or half written.
pub type Book { pub readonly seal_count: SealCount, rules: [[Mark; 4]; 9] }
  claim every stop: Stop {
    is_lawful(@seal_count, stop, @rules[Int(stop.office)][Int(stop.seal)])
  }

// A rule can only name a neighboring office, and only the seals that are in use.
pub fn is_lawful(seal_count: SealCount, stop: Stop, rule: Mark) -> Bool {
  if Int(stop.seal) >= seal_count { return rule.is_blank() }
  if rule.office is some(office) and not stop.office.is_beside(office) { return false }
  if rule.seal is some(seal) and Int(seal) >= seal_count { return false }
  true
}

pub fn Book.new(seal_count: SealCount) -> Book {
  claim result.seal_count == seal_count
  claim every stop: Stop { result.rule(stop).is_blank() }

  Book { seal_count, rules: [[Mark {}; 4]; 9] }
}

pub fn Book.rule(self, stop: Stop) -> Mark { @rules[Int(stop.office)][Int(stop.seal)] }

// Where a letter goes from this stop, if its rule is written in full.
pub fn Book.next(self, stop: Stop) -> Stop? { @rule(stop).stop() }

// Returns false, and changes nothing, if the rule isn't lawful.
pub fn Book.write(edit self, stop: Stop, rule: Mark) -> ignorable Bool {
  claim result == is_lawful(@seal_count, stop, rule)
  claim @seal_count == old @seal_count
  claim @rule(stop) == if result { rule } else { (old self).rule(stop) }
  claim every other: Stop { other == stop or @rule(other) == (old self).rule(other) }

  if not is_lawful(@seal_count, stop, rule) { return false }
  @rules[Int(stop.office)][Int(stop.seal)] = rule
  true
}

pub fn Book.seals(self) -> List<Seal> {
  claim every seal: Seal { result.has(seal) == (Int(seal) < @seal_count) }

  Seal.all.filter(seal => Int(seal) < @seal_count)
}

// Every pair of an office and a seal that needs a rule, a row of the table at a time.
pub fn Book.stops(self) -> List<Stop> {
  claim every stop: Stop { result.has(stop) == (Int(stop.seal) < @seal_count) }

  seals = @seals()
  Office.all.flat_map(office => seals.map(seal => Stop { office, seal }))
}

// The stops whose rules are still to be written, in whole or in part.
pub fn Book.unfinished(self) -> List<Stop> { @stops().filter(stop => @next(stop) is none) }

// Whether a letter could go straight from one stop to the other, however the blanks are filled.
pub fn Book.permits(self, from: Stop, to: Stop) -> Bool {
  from.office.is_beside(to.office) and @rule(from).allows(to)
}

// Whether this book says all that the other does, and perhaps more.
pub spec fn Book.extends(self, other: Book) -> Bool {
  @seal_count == other.seal_count and every stop: Stop { @rule(stop).extends(other.rule(stop)) }
}

// A book takes a whole rule exactly when it names a neighbor and both seals are in use, and it
// takes any part of such a rule.
pub proof fn lawful_rules_can_be_written(seal_count: SealCount, from: Stop, to: Stop, part: Mark) {
  claim is_lawful(seal_count, from, Mark.of(to))
    == (from.office.is_beside(to.office) and max(Int(from.seal), Int(to.seal)) < seal_count)
  claim if is_lawful(seal_count, from, Mark.of(to)) and part.allows(to) {
    is_lawful(seal_count, from, part)
  }
}

// No book names an office that isn't a neighbor, or a seal that isn't in use, even in half a rule.
pub proof fn rules_stay_in_bounds(book: Book, stop: Stop) {
  claim if book.rule(stop).office is some(office) { stop.office.is_beside(office) }
  claim if book.rule(stop).seal is some(seal) { Int(seal) < book.seal_count }
}
