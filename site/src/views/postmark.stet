import ../rules/mark { Mark }
import ../state/desk
import ./wax { Wax }
import ./words { describe_stop }

// One stop on a journey. `recorded` is what the Post Office wrote, and `known` adds the pencil. A
// stop that's known in full opens its rule.
pub view Postmark(number: Int, recorded: Mark, known: Mark) {
  <button
    class="postmark plain"
    class.selected={known.stop() is not none and known.stop() == desk.selected}
    aria-label={describe_stop(number, recorded, known)}
    tabindex="-1"
    disabled={known.stop() is none}
    on.click={desk.select(known.stop())}
  >
    <PostmarkFace number={number} recorded={recorded} known={known}/>
  </button>
}

pub view PostmarkFace(number: Int, recorded: Mark, known: Mark) {
  <span class="face" class.lost={recorded.is_blank()}>
    <span class="position">"{number}"</span>
    <span
      class="initial"
      class.penciled={recorded.office is none}
      class.unknown={known.office is none}
    >
      {known.office?.initial else "?"}
    </span>
    <Wax seal={known.seal} is_inferred={recorded.seal is none}/>
  </span>
}
