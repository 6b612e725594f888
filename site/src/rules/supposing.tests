import random { Rng }
import ./grade { Docket, Grade }
import ./notation { book_of, slip_of, spelled }
import ./pencil { Clash }
import ./setter { set_puzzle }
import ./town { Office }

// Returns the marks, and the number of the stop that doesn't fit.
fn supposed(slip: Slip, rules: Str, notes: Str) -> (Text, Int?) {
  shortlists = notes.words().list().map(word => notation.note(word))
  supposition = suppose(slip, book_of(2, rules), shortlists)
  (spelled(supposition.marks), supposition.misfit.map(position => position + 1))
}

const to_fog = slip_of("Ar .. .b .. .. Fb", :fog)
const loop_slip = slip_of("Ar .. Cb .. .. .r", :ink, fate: :circling(1))

test "a shortlist of one is supposed, and the rules carry on from a stop that it makes whole" {
  expect supposed(to_fog, "Cb>B.", ". BDr C . . .") == ("Ar .r Cb B. .. Fb", none)
  expect supposed(to_fog, "Cb>B. Br>Eb", ". . C r . .") == ("Ar .. Cb Br Eb Fb", none)
  expect supposed(loop_slip, "Er>Bb", ". . . . . E") == ("Ar Bb Cb .. .. Er", none)
}

test "the pencil comes before a shortlist, which comes before what the rules carry on" {
  expect supposed(to_fog, "Ar>B.", ". Dr . . . .") == ("Ar Br .b .. .. Fb", 2)
  expect supposed(to_fog, "Cb>Br", ". . C E . .") == ("Ar .. Cb E. .. Fb", 4)
}

test "a longer shortlist doesn't fit if it leaves out a penciled or supposed half" {
  expect supposed(to_fog, "Ar>B.", ". DE . . . .").1 == 2
  expect supposed(to_fog, "Ar>B.", ". BD . . . .").1 is none
  expect supposed(to_fog, "Cb>Br", ". . C DE . .") == ("Ar .. Cb Br .. Fb", 4)
}

test "the stop that's named doesn't fit, repeats or is delivered early, and is the lowest" {
  expect supposed(to_fog, "Br>Cr", ". Br . . . .").1 == 3
  expect supposed(to_fog, "", ". . . Ar . .").1 == 4
  expect supposed(to_fog, "", ". . . . F .").1 == 5
  expect supposed(to_fog, "Ar>B.", ". D . Ar F .").1 == 2
  expect supposed(loop_slip, "Er>Fb", ". B . I . E").1 == 2
}

test "a last stop that repeats is named itself, though its rule doesn't fit the loop's start" {
  expect supposed(loop_slip, "Er>Fb", ". B . Er . E").1 == 6
}

test "it looks no deeper, and says nothing on a slip with a stamp" {
  expect supposed(to_fog, "", ". I . . . .").1 is none
  expect supposed(to_fog, "Ar>Bb Bb>Cr", ". D . . . .").1 is none
  expect supposed(slip_of("Ar .. Cb", :clocks), "Ar>Bb Bb>Cb", ". D .") == ("Ar Bb Cb", none)
}

// Each half of each blank is written with a chance of one in `rarity`, and is right.
fn part_of(solution: Book, printed: Book, rarity: Int, edit rng: Rng) -> Book {
  var book = printed
  for stop in printed.unfinished() {
    rule = solution.rule(stop)
    office = if rng.below(rarity) == 0 { rule.office } else { none }
    book.write(stop, Mark { office, seal: if rng.below(rarity) == 0 { rule.seal } else { none } })
  }

  book
}

// A shortlist of none, one or two, which has the true choice unless `is_wild`.
fn draw_shortlist<T: Copy + Equal>(all: [T], truth: T, is_wild: Bool, edit rng: Rng) -> List<T> {
  first = if is_wild { all[rng.below(all.size)] } else { truth }
  second = all[rng.below(all.size)]
  match rng.below(3) {
    0 => []
    1 => [first]
    else => all.filter(choice => choice == first or choice == second)
  }
}

// Notes don't fit wherever the slip would be disputed if its supposed halves had been recorded.
// This takes that literally: it records them on a copy of the slip, and asks for its stamp.
fn dispute_if_recorded(slip: Slip, book: Book, marks: [Mark]) -> Clash? {
  penciled = work_through(slip, book).marks
  var recorded = copy slip.marks
  for position, mark in marks {
    if penciled[position].office is none { recorded[position].office = mark.office }
    if penciled[position].seal is none { recorded[position].seal = mark.seal }
  }

  :contradicted(clash, _) =
    work_through(Slip { ..slip, marks: recorded }, book).verdict else return none
  clash
}

test "a misfit is a half that's left out, or a dispute if the supposed halves were recorded" {
  set_time_limit(2m)
  grade = each(Grade.junior, Grade.senior, Grade.registrar, Grade.secretary)
  var rng = random.new(Int(grade)), disputes = 0, fits = 0
  for number in 1..=10 {
    puzzle = set_puzzle(Docket { grade, number })
    for round in 0..40 {
      book = part_of(puzzle.solution, puzzle.printed, 2 + round % 3, edit rng)
      for slip in puzzle.slips {
        workings = work_through(slip, book)
        if workings.verdict is not :open { continue }
        stops = send(puzzle.solution, slip.letter).stops
        var notes = List.filled(stops.size, Note {})
        for position, stop in stops {
          is_wild = rng.below(3) == 0
          if slip.marks[position].office is none {
            notes[position].offices = draw_shortlist(Office.all, stop.office, is_wild, edit rng)
          }

          if slip.marks[position].seal is none {
            notes[position].seals = draw_shortlist(book.seals(), stop.seal, is_wild, edit rng)
          }
        }

        supposition = suppose(slip, book, notes)
        var named = List<Size>()
        for position, mark in supposition.marks {
          if not notes[position].fits(mark) { named.push(position) }
        }

        if dispute_if_recorded(slip, book, supposition.marks) is some(clash) {
          named.push(clash.position())
          disputes += 1

          // A dispute gives one reason, and only the end of a loop can have another that's lower.
          if slip.fate is :circling(back_to) and supposition.misfit == back_to {
            named.push(back_to)
          }
        }

        expect supposition.misfit == named.min()
        if named.is_empty() { fits += 1 }
      }
    }
  }

  expect disputes > 100 and fits > 100
}
