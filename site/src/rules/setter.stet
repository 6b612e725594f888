// Sets a case. It invents a rule book, picks letters that between them use its rules, and then
// smudges their slips for as long as they can still be solved. None of this has to be trusted,
// since `certify` has the last word.
import random { Rng }
import ./book { Book }
import ./deduction { deduce }
import ./grade { Docket, Grade }
import ./journey { Letter, send }
import ./mark { Mark }
import ./puzzle { Puzzle, certify }
import ./slip { Slip }
import ./town { Office, Stop }

const min_stops = 4
const min_loop = 4

pub fn set_puzzle(docket: Docket) -> Puzzle {
  var rng = random.stream(docket.number, Int(docket.grade))
  loop {
    if attempt(docket.grade, edit rng) is some(puzzle) { return puzzle }
  }
}

fn attempt(grade: Grade, edit rng: Rng) -> Puzzle? {
  secret = invent_book(grade, edit rng)
  slips = try choose_slips(secret, grade, edit rng)
  printed = try choose_printed(secret, slips, grade, edit rng)
  certify(printed, smudge(slips, printed, grade, edit rng))
}

// Rules seldom lead to a stop that another one does. That makes for long journeys, so that a few
// letters can use them all.
fn invent_book(grade: Grade, edit rng: Rng) -> Book {
  var book = Book(grade.seal_count), reached = Set<Stop>(), stops = book.stops()
  rng.shuffle(edit stops)
  for from in stops {
    choices = stops.filter(to => book.permits(from, to) and book.next(to) != from)
    weights = choices.map(to => if reached.has(to) { 1.0 } else { 8.0 })
    to = choices[rng.weighted(weights) else continue]
    book.write(from, Mark.of(to))
    reached.add(to)
  }

  book
}

// An unsmudged slip for each letter whose journey is of a suitable length.
fn suitable_slips(secret: Book, grade: Grade) -> List<Slip> {
  var slips = List<Slip>()
  for start in secret.stops() {
    for to in Office.all {
      letter = Letter { start, to }
      journey = send(secret, letter)
      if journey.fate is :held or not (min_stops <= journey.stops.size <= grade.max_stops) {
        continue
      }

      if journey.fate is :circling(back_to) and journey.stops.size - back_to < min_loop { continue }
      slips.push(Slip {
        letter,
        marks: journey.stops.map(stop => Mark.of(stop)),
        fate: journey.fate,
      })
    }
  }

  slips
}

// The stops whose rules an unsmudged slip's letter used.
fn rules_used(slip: Slip) -> List<Stop> {
  slip.marks.filter_map(mark => mark.stop()).filter(stop => stop.office != slip.letter.to)
}

// Takes, each time, the slip that uses the most rules that none has used yet, and then the longest.
// Each has to add something, so no two tell the same story.
fn choose_slips(secret: Book, grade: Grade, edit rng: Rng) -> List<Slip>? {
  var candidates = suitable_slips(secret, grade), chosen = List<Slip>(), used = Set<Stop>()
  rng.shuffle(edit candidates)
  for count in 0..grade.complaints + grade.deliveries {
    wants_delivery = count >= grade.complaints
    best = try candidates
      .filter(slip => (slip.fate is :delivered) == wants_delivery)
      .max_by(slip => (rules_used(slip).count(stop => not used.has(stop)), slip.marks.size))
    if rules_used(best).all(stop => used.has(stop)) { return none }
    for stop in rules_used(best) { used.add(stop) }
    chosen.push(best)
  }

  rng.shuffle(edit chosen)
  chosen
}

// Any rule that no letter used has to be printed, and the rest of the allowance is chosen at
// random.
fn choose_printed(secret: Book, slips: [Slip], grade: Grade, edit rng: Rng) -> Book? {
  used = slips.flat_map(rules_used)
  unused = secret.stops().filter(stop => not used.has(stop))
  if unused.size > grade.printed_rules { return none }
  extra =
    rng.sample(secret.stops().filter(stop => used.has(stop)), grade.printed_rules - unused.size)

  var printed = Book(secret.seal_count)
  for stop in unused + extra { printed.write(stop, secret.rule(stop)) }

  printed
}

type Damage = whole_stop | office | seal

data Smudge { slip: Size, position: Size, damage: Damage }

// Where a letter was posted and the seal that it was delivered in are never smudged.
fn possible_smudges(slips: [Slip]) -> List<Smudge> {
  var smudges = List<Smudge>()
  for index, slip in slips {
    for position in 1..slip.marks.size {
      if not slip.leaves(position) { continue }
      for damage in Damage.all { smudges.push(Smudge { slip: index, position, damage }) }
    }
  }

  smudges
}

fn smudge(clean: [Slip], printed: Book, grade: Grade, edit rng: Rng) -> List<Slip> {
  var smudges = possible_smudges(clean), slips: List<Slip> = clean
  rng.shuffle(edit smudges)
  for smudge in smudges[..smudges.size * grade.smudging / 100] {
    before = copy slips[smudge.slip].marks[smudge.position]
    after = damaged(before, smudge.damage)
    if after == before { continue }
    slips[smudge.slip].marks[smudge.position] = after
    is_fair = longest_gap(slips[smudge.slip]) <= grade.max_gap
      and deduce(printed, slips).unfinished().is_empty()
    if not is_fair { slips[smudge.slip].marks[smudge.position] = before }
  }

  slips
}

fn damaged(mark: Mark, damage: Damage) -> Mark {
  match damage {
    :whole_stop => Mark {}
    :office => Mark { ..mark, office: none }
    :seal => Mark { ..mark, seal: none }
  }
}

fn longest_gap(slip: Slip) -> Int {
  var longest = 0, gap = 0
  for mark in slip.marks {
    gap = if mark.is_blank() { gap + 1 } else { 0 }
    longest = max(longest, gap)
  }

  longest
}
