import ../rules/note { Place }
import ../state/editor
import ../state/ids
import ../state/keys
import ./layers { Layers }
import ./wax { Wax }
import ./words { describe_stop }

// Any more would be too small to read, so they're counted.
const max_initials = 4

// One stop on a journey. A whole stop opens its rule, and any other opens its notes. A test
// letter's stops have no `place`.
pub view Postmark(number: Int, layers: Layers, place: Place? = none, is_tab_stop: Bool = false) {
  live whole = layers.supposed.stop()
  live is_open = place is not none and place == editor.notes_for

  <button
    id={if place is some(here) { ids.postmark(here) } else { ids.trail_stop(number) }}
    class="postmark plain"
    class.selected={@whole is not none and @whole == editor.rule_for}
    aria-current={if @is_open { "true" }}
    aria-label={describe_stop(number, layers)}
    tabindex={if is_tab_stop { 0 } else { -1 }}
    on.keydown={if place is some(here) { keys.press_at(here, event) }}
    on.click={
      if @whole is some(stop) {
        editor.open_rule(stop, if place is some(here) { :slip(here) } else { :trail(number) })
      } else if place is some(here) {
        editor.open_notes(here)
      }
    }
  >
    <PostmarkFace number={number} layers={layers}/>
  </button>
}

pub view PostmarkFace(number: Int, layers: Layers) {
  (office, seal, maybes) = (layers.office_source(), layers.seal_source(), layers.maybes())

  <span class="face" class.lost={layers.recorded.is_blank()}>
    <span class="position">"{number}"</span>
    if maybes.offices.size > max_initials {
      <span class="maybe-offices count">"1 of {maybes.offices.size}"</span>
    } else if not maybes.offices.is_empty() {
      <span class="maybe-offices">
        for choice in maybes.offices { <span>{choice.initial}</span> }
      </span>
    } else {
      <span
        class="initial"
        class.penciled={office is :pencil | :unknown}
        class.supposed={office is :supposition}
        class.unknown={office is :unknown}
      >
        {layers.supposed.office?.initial else "?"}
      </span>
    }
    if not maybes.seals.is_empty() {
      <span class="maybe-seals">
        for choice in maybes.seals { <Wax seal={choice}/> }
      </span>
    } else {
      <span class="sealing" class.supposed={seal is :supposition}>
        <Wax seal={layers.supposed.seal} is_inferred={seal is :pencil}/>
      </span>
    }
  </span>
}
