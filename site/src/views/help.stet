import icons { Icon }
import widgets/dialog
import widgets/shortcuts { KeyCaps }
import ../rules/mark { Mark }
import ../rules/note { Note }
import ./layers { Layers }
import ./postmark { PostmarkFace }

const example = [
  Mark { office: :anchors, seal: :red },
  Mark { seal: :blue },
  Mark { office: :clocks, seal: :red },
]

const noted_example = [
  Layers {
    ..Layers.of(Mark {}),
    note: Note { offices: [:anchors, :etiquette], seals: [:red, :blue] },
  },
  Layers { ..Layers.of(Mark {}), supposed: Mark { office: :hats, seal: :red } },
]

pub view Help(on.close) {
  <dialog.Dialog class="help" aria-labelledby="help-title" on.close={on.close()}>
    <header>
      <h2 id="help-title">"How to play"</h2>
      <button class="ghost icon" aria-label="Close the help" on.click={on.close()}>
        <Icon name={icons.x}/>
      </button>
    </header>
    <p>
      "Each ministry has one rule for each color of seal. It says which neighbor gets the letter next, and what color it's resealed in. "
      <strong>"Fill in the rule book so that it explains every slip."</strong>
      " There's just one way, and you never have to guess."
    </p>
    <Example/>
    <Tips/>
    <Notes/>
    <Keys/>
  </dialog.Dialog>
}

view Example() {
  <figure>
    <div class="stops" aria-hidden="true">
      for position, mark in example key position {
        <PostmarkFace number={position + 1} layers={Layers.of(mark)}/>
      }
    </div>
    <figcaption>
      "A stop shows a ministry's initial, and the seal that the letter "
      <em>"arrived"</em>
      " in. Only Bells lies between Anchors and Clocks. So Anchors sends red letters to Bells in blue, and Bells sends blue ones to Clocks in red."
    </figcaption>
  </figure>
}

view Tips() {
  <ul>
    <li>
      <strong>"A letter stops at its address, "</strong>
      "and is passed on everywhere else. So none of a slip's gaps can be its address."
    </li>
    <li>
      <strong>"The same ministry and seal always give the same result. "</strong>
      "A letter that meets the same pair twice circles forever, and earns a pink complaint. So no pair is listed twice on a slip."
    </li>
    <li>
      <strong>"Rule things out. "</strong>
      "If Fog sends red letters to Ink, then a letter that went from Fog to Clocks didn't reach Fog in red."
    </li>
    <li>
      <strong>"Write half a rule "</strong>
      "if that's all you know. Your rules are penciled into the slips' gaps as you go, and you can send a test letter through them at any time."
    </li>
    <li>
      <strong>"Stuck on a slip? "</strong>
      "Press its light bulb, beside Test, for a hint about that slip, and press it again for the answer. Like the main Hint, it points out any wrong rule or note first."
    </li>
  </ul>
}

view Notes() {
  <p>
    <strong>"Take notes. "</strong>
    "Pick a stop, and shortlist the ministries or seals that it could be. Choose one again to take it off. A whole stop opens its rule instead, so press Notes there. Notes never change your book or a stamp."
  </p>
  <figure>
    <div class="stops" aria-hidden="true">
      for position, layers in noted_example key position {
        <PostmarkFace number={position + 1} layers={layers}/>
      }
    </div>
    <figcaption>
      "A longer shortlist shows small. A shortlist of one is "
      <em>"supposed"</em>
      ", in a dashed box, and your rules carry on from it. The slip says where your notes don't fit, and Hint finds any that are wrong."
    </figcaption>
  </figure>
}

view Keys() {
  <p class="keys">
    <span class="lead">
      "These work the open rule or stop. Tab to a slip's stop, and the arrows open the others."
    </span>
    <span><KeyCaps keys="a"/>" to "<KeyCaps keys="i"/>" ministry"</span>
    <span><KeyCaps keys="1"/>" to "<KeyCaps keys="4"/>" seal"</span>
    <span>
      <KeyCaps keys="left"/><KeyCaps keys="right"/><KeyCaps keys="up"/><KeyCaps keys="down"/>" move"
    </span>
    <span><KeyCaps keys="backspace"/>" erase"</span>
    <span><KeyCaps keys="escape"/>" close"</span>
    <span><KeyCaps keys="mod+z"/>" undo"</span>
    <span><KeyCaps keys="?"/>" hint"</span>
  </p>
}
