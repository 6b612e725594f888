import ../rules/mark { Mark }
import ../rules/note { Place }
import ../state/desk
import ./wax { Wax }
import ./words { describe_stop }

// One stop on a journey. `recorded` is what the Post Office wrote, and `known` adds the pencil. A
// stop that's known in full opens its rule, and any other opens its notes. A test letter's stops
// have no `place`.
pub view Postmark(number: Int, recorded: Mark, known: Mark, place: Place? = none) {
  live is_open = place is not none and place == desk.open_place

  <button
    id={place.map(it => desk.id_of(it))}
    class="postmark plain"
    class.selected={known.stop() is not none and known.stop() == desk.selected}
    aria-current={if @is_open { "true" }}
    aria-label={describe_stop(number, recorded, known)}
    tabindex="-1"
    on.click={
      if known.stop() is some(stop) {
        desk.select(stop, from: place)
      } else if place is some(here) {
        desk.go_to(here)
      }
    }
  >
    <PostmarkFace number={number} recorded={recorded} known={known}/>
  </button>
}

pub view PostmarkFace(number: Int, recorded: Mark, known: Mark) {
  <span class="face" class.lost={recorded.is_blank()}>
    <span class="position">"{number}"</span>
    <span
      class="initial"
      class.penciled={recorded.office is none}
      class.unknown={known.office is none}
    >
      {known.office?.initial else "?"}
    </span>
    <Wax seal={known.seal} is_inferred={recorded.seal is none}/>
  </span>
}
