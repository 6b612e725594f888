// The nine ministries and the four seals.

// The ministries stand on a square grid, in alphabetical order.
pub table Office | title: Str  | initial: Str | column: Int | row: Int {
  anchors        | "Anchors"   | "A"          | 0           | 0
  bells          | "Bells"     | "B"          | 1           | 0
  clocks         | "Clocks"    | "C"          | 2           | 0
  delays         | "Delays"    | "D"          | 0           | 1
  etiquette      | "Etiquette" | "E"          | 1           | 1
  fog            | "Fog"       | "F"          | 2           | 1
  gardens        | "Gardens"   | "G"          | 0           | 2
  hats           | "Hats"      | "H"          | 1           | 2
  ink            | "Ink"       | "I"          | 2           | 2
}

pub table Seal | title: Str {
  red          | "Red"
  blue         | "Blue"
  gold         | "Gold"
  green        | "Green"
}

// A case uses the first two, three or four seals.
pub type SealCount = Int where 2 <= it <= 4

// A letter lying in an office, with the seal that it arrived in.
pub data Stop { office: Office, seal: Seal }

// The map's twelve tubes, listed by hand to check `is_beside` against.
spec fn has_tube(from: Office, to: Office) -> Bool {
  match from {
    :anchors => to is :bells | :delays
    :bells => to is :clocks | :etiquette
    :clocks => to is :fog
    :delays => to is :etiquette | :gardens
    :etiquette => to is :fog | :hats
    :fog => to is :ink
    :gardens => to is :hats
    :hats => to is :ink
    :ink => false
  }
}

// A tube joins two offices that are side by side, or one above the other.
pub fn Office.is_beside(self, other: Office) -> Bool {
  claim if result { self != other }
  claim result == (has_tube(self, other) or has_tube(other, self))

  (@column - other.column).abs() + (@row - other.row).abs() == 1
}

pub fn Office.neighbors(self) -> List<Office> { Office.all.filter(other => @is_beside(other)) }

pub fn Stop.text(self) -> Text { "{@office.title} under {@seal.name}" }

expect Office.anchors.neighbors() == [:bells, :delays]
expect Office.fog.neighbors() == [:clocks, :etiquette, :ink]
expect Office.etiquette.neighbors() == [:bells, :delays, :fog, :hats]
