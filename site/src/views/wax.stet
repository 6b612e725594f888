import ../rules/town { Seal }

// Each seal has an emblem, so that nobody has to tell them apart by color alone.
table emblem(seal: Seal) -> Literal {
  :red   => "M0-5.4 1.4-1.8 5.2-1.6 2.2.8 3.2 4.5 0 2.4-3.2 4.5-2.2.8-5.2-1.6-1.4-1.8Z"
  :blue  => "M1.6-4.8A5 5 0 1 0 4.6 2.2 4.2 4.2 0 0 1 1.6-4.8Z"
  :gold  => "M-4.4 3.4-5-3-2.2-.6 0-4.6 2.2-.6 5-3 4.4 3.4Z"
  :green => "M-4 4C-5-2-1-4.6 4.2-4.2 4.6 1 2 5-4 4Z"
}

const blob = "M0-11C3-11.6 4.6-9.6 7-8.6S10.4-5 10.6-2.4 12 2.6 10 5.2 7.6 9.8 4.4 10.2-.6 12-3.6 10.6-8.4 9-9.4 5.8-11.8 1.4-10.8-1.8-10-7-7-8.4-3-10.4 0-11Z"

// A blob of sealing wax. One that's `is_inferred` is only drawn in outline.
pub view Wax(seal: Seal?, is_inferred: Bool = false) {
  <svg class="wax" viewBox="-12 -12 24 24" aria-hidden="true">
    <WaxShape seal={seal} is_inferred={is_inferred}/>
  </svg>
}

// The same, to go inside another drawing. It's 24 units across, around the origin.
pub view WaxShape(seal: Seal?, is_inferred: Bool = false) {
  if seal is some(known) {
    <g class="wax-{known.name}" class.inferred={is_inferred}>
      <path class="blob" d={blob}/>
      <circle class="rim" r="7.6"/>
      <path class="emblem" d={emblem(known)}/>
    </g>
  } else {
    <circle class="missing" r="8.5"/>
  }
}
