import ./town { SealCount }

// How hard a case is. `smudging` is the percentage of the possible smudges that the setter tries,
// and `max_gap` is how many stops in a row may be missing altogether.
pub table Grade | title: Str | seal_count: SealCount | printed_rules: Size | deliveries: Size
    | complaints: Size | max_stops: Size | smudging: Size | max_gap: Size {
  junior    | "Junior Clerk"        | 2 | 4 | 4 | 1 | 6 | 40  | 1
  senior    | "Senior Clerk"        | 3 | 5 | 6 | 1 | 7 | 40  | 1
  registrar | "Registrar"           | 3 | 4 | 5 | 2 | 8 | 80  | 2
  secretary | "Permanent Secretary" | 4 | 5 | 7 | 3 | 8 | 100 | 2
}

pub const cases_per_grade = 250

pub type CaseNumber = Int where 1 <= it <= cases_per_grade

// Names a case. The same grade and number always give the same puzzle.
pub data Docket { grade: Grade, number: CaseNumber }

// Such as "junior-1", which is how a case is named in an address and in storage.
pub fn Docket.code(self) -> Text { "{@grade.name}-{@number}" }

pub fn Docket.from_code(code: Str) -> Docket? {
  (grade, some(number)) = code.cut('-') else return none
  Docket { grade: try Grade.from_name(grade), number: try CaseNumber.of(try number.to_int()) }
}

pub fn Docket.title(self) -> Text { "{@grade.title}, case {@number}" }

// So no two cases share a link, or a place in storage.
pub proof fn codes_read_back(docket: Docket) { claim Docket.from_code(docket.code()) == docket }

test "a docket's code reads back" (docket: Docket) {
  expect Docket.from_code(docket.code()) == docket
}

expect Docket.from_code(each("", "junior", "junior-0", "junior-251", "janitor-1")) is none
