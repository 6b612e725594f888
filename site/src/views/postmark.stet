import ../rules/mark { Mark }
import ./wax { Wax }
import ./words { describe_mark }

// One stop on a journey. `recorded` is what the Post Office wrote, and `known` adds the pencil.
pub view Postmark(number: Int, recorded: Mark, known: Mark, ...button) {
  <button
    class="postmark plain"
    class.lost={recorded.is_blank()}
    aria-label="Stop {number}: {describe_mark(known)}"
    ...
  >
    <span class="position">"{number}"</span>
    <span
      class="initial"
      class.pencilled={recorded.office is none}
      class.unknown={known.office is none}
    >
      {known.office?.initial else "?"}
    </span>
    <Wax seal={known.seal} is_inferred={recorded.seal is none}/>
  </button>
}
