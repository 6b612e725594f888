svg { display: block; width: 100%; user-select: none }

.tube { stroke: var(--brass-dark); stroke-width: 12 }
.tube-shine { stroke: #ecd18f; stroke-width: 8 }

.ministry { cursor: pointer; outline: none }
.ministry:focus-visible .plot { stroke: var(--pen); stroke-width: 4 }
.plot { fill: #fffaeb; stroke: #b9a676; stroke-width: 1.5; transition: fill 0.15s }
.ministry:hover .plot { stroke: var(--ink) }
.ministry.selected .plot { fill: #fff0ae; stroke: var(--ink); stroke-width: 2 }

text { fill: var(--ink); font-size: 16px; text-anchor: middle }
.initial { font-size: 19px; font-weight: 700 }

.arrow { animation: appear 0.3s; transition: opacity 0.2s }
.tail, .head { fill: var(--wax) }
.halo { stroke: none; stroke-width: 15; stroke-linecap: round }
.arrow.selected .halo { stroke: var(--highlighter) }

.arrow.faded:not(.selected) { opacity: 0.32 }
.ministry.addressee .plot { stroke: var(--refused); stroke-width: 3; stroke-dasharray: 9 5 }

.envelope {
  filter: drop-shadow(0 3px 3px #0007);
  pointer-events: none;
  transition: translate 0.5s ease-in-out;
  animation: appear 0.3s;

  rect { fill: #fff; stroke: var(--ink); stroke-width: 1.4 }
  .flap { fill: none; stroke: var(--ink-soft); stroke-width: 1.1 }
}

@keyframes appear {
  from { opacity: 0 }
}
