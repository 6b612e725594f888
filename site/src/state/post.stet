// The test letter, which travels a hop at a time by the rules that have been written so far.
import ../rules/journey { Fate, Letter, send }
import ../rules/town { Stop }
import ./address
import ./desk
import ./scrolling

pub const hop_time = 700ms

pub var letter: Letter? = none

// Counts the letters, so that sending the same one again starts it over.
pub var postings = 0

// The stops that the letter has made, with no repeats, and which of them it's at.
pub var trail = List<Stop>()
pub var position = 0

// How the journey ended, once the letter has gone far enough to tell.
pub var fate: Fate? = none

// The whole way, including the part that the letter has yet to go.
pub live journey = @letter.map(posted => send(desk.book, posted))

// The stops that the letter has been passed on from.
pub live rules_used: List<Stop> = if @fate is some(:circling(_)) {
  @trail
} else {
  @trail[..max(@trail.size - 1, 0)]
}

pub fn dispatch(posted: Letter) {
  recall()
  @letter = posted
  @postings += 1
  scrolling.show_report()
}

pub fn recall() {
  @letter = none
  @trail = []
  @fate = none
}

task clear_for_new_case {
  restart on address.docket

  recall()
}

// When a rule changes, the letter goes back only as far as it must. So one that's held carries on
// as soon as its rule is written.
task carry {
  restart on @journey, @postings

  way = @journey else return
  @fate = none
  @position = max(shared_length(@trail, way.stops), 1) - 1
  @trail = way.stops[..@position + 1]
  while @trail.size < way.stops.size {
    await sleep(hop_time)
    @position = @trail.size
    @trail.push(way.stops[@position])
  }

  await sleep(hop_time)
  @fate = way.fate
  :circling(back_to) = way.fate else return
  loop {
    @position = if @position == @trail.size - 1 { back_to } else { @position + 1 }
    await sleep(hop_time)
  }
}

fn shared_length(first: [Stop], second: [Stop]) -> Int {
  var length = 0
  while length < min(first.size, second.size) and first[length] == second[length] { length += 1 }

  length
}
