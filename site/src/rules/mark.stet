import ./town { Office, Seal, Stop }

// What's written down about a stop, of which either half may be missing. A slip has a mark for each
// stop on its journey, and the rule book has one for where each rule leads.
pub data Mark { office: Office? = none, seal: Seal? = none }

pub fn Mark.of(stop: Stop) -> Mark { Mark { office: stop.office, seal: stop.seal } }

// The stop that the mark names, if it has both halves.
pub fn Mark.stop(self) -> Stop? { Stop { office: try @office, seal: try @seal } }

pub fn Mark.is_blank(self) -> Bool { @office is none and @seal is none }

// Whether the stop could be the one that's meant.
pub fn Mark.allows(self, stop: Stop) -> Bool {
  (@office is none or @office == stop.office) and (@seal is none or @seal == stop.seal)
}

// Whether this says all that the other does, and perhaps more.
pub fn Mark.extends(self, other: Mark) -> Bool {
  (other.office is none or other.office == @office) and (other.seal is none or other.seal == @seal)
}

// Whether both could be about the same stop.
pub fn Mark.agrees_with(self, other: Mark) -> Bool { @filled_from(other).extends(other) }

// This mark, with any half that it lacks taken from the other.
pub fn Mark.filled_from(self, other: Mark) -> Mark {
  Mark {
    office: if @office is none { other.office } else { @office },
    seal: if @seal is none { other.seal } else { @seal },
  }
}

// The claims about books and slips are worded with these helpers, which the code uses too. So this
// says what each one means, in terms of the stops that a mark could stand for.
pub proof fn marks_stand_for_stops(mark: Mark, other: Mark, stop: Stop) {
  claim mark.allows(stop)
    == [
      Mark {},
      Mark { office: stop.office },
      Mark { seal: stop.seal },
      Mark { office: stop.office, seal: stop.seal },
    ].has(mark)
  claim (mark.stop() == stop) == (mark == Mark { office: stop.office, seal: stop.seal })
  claim mark.is_blank() == (mark == Mark {})
  claim mark.extends(other) == every meant: Stop {
    if mark.allows(meant) { other.allows(meant) }
  }

  claim mark.agrees_with(other) == any meant: Stop { mark.allows(meant) and other.allows(meant) }

  // Two marks differ, or agree, on one of these stops if they do on any.
  spec first = Stop { office: mark.office else Office.anchors, seal: mark.seal else Seal.red }
  spec second = Stop { office: mark.office else Office.bells, seal: mark.seal else Seal.blue }
  prove mark.allows(first) and mark.allows(second)
  prove mark.extends(other) == (other.allows(first) and other.allows(second))
  spec both = Stop {
    office: mark.office else other.office else Office.anchors,
    seal: mark.seal else other.seal else Seal.red,
  }

  prove mark.agrees_with(other) == (mark.allows(both) and other.allows(both))
}
