import ./town { Office, Seal, Stop }

// What's written down about a stop, of which either half may be missing. A slip has a mark for each
// stop on its journey, and the rule book has one for where each rule leads.
pub data Mark { office: Office? = none, seal: Seal? = none }

pub fn Mark.of(stop: Stop) -> Mark { Mark { office: stop.office, seal: stop.seal } }

// The stop that the mark names, if it has both halves.
pub fn Mark.stop(self) -> Stop? { Stop { office: try @office, seal: try @seal } }

pub fn Mark.is_blank(self) -> Bool { @office is none and @seal is none }

// Whether the stop could be the one that's meant.
pub fn Mark.allows(self, stop: Stop) -> Bool {
  (@office is none or @office == stop.office) and (@seal is none or @seal == stop.seal)
}

// Whether this says all that the other does, and perhaps more.
pub fn Mark.extends(self, other: Mark) -> Bool {
  (other.office is none or other.office == @office) and (other.seal is none or other.seal == @seal)
}

// Whether both could be about the same stop.
pub fn Mark.agrees_with(self, other: Mark) -> Bool { @filled_from(other).extends(other) }

// This mark, with any half that it lacks taken from the other.
pub fn Mark.filled_from(self, other: Mark) -> Mark {
  Mark {
    office: if @office is none { other.office } else { @office },
    seal: if @seal is none { other.seal } else { @seal },
  }
}
