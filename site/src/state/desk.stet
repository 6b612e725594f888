// The case that's open on the desk.
import ../rules/grade { Docket }
import ../rules/pencil { work_through }
import ../rules/setter { set_puzzle }

pub var docket = Docket { grade: :junior, number: 1 }
pub live puzzle = set_puzzle(@docket)
pub live book = @puzzle.printed
pub live workings = @puzzle.slips.map(slip => work_through(slip, @book))
