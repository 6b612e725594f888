.wax { flex: none; width: var(--wax-size, 1.5rem); height: var(--wax-size, 1.5rem) }

.blob { fill: var(--wax); stroke: var(--wax-shade); stroke-width: 0.6 }
.rim { fill: none; stroke: var(--wax-shade); stroke-width: 0.9; opacity: 0.7 }
.emblem { fill: var(--wax-emblem) }
.missing { fill: none; stroke: #a3957a; stroke-width: 1.3; stroke-dasharray: 0.1 3.2; stroke-linecap: round }

.inferred {
  .blob { fill-opacity: 0.16; stroke: var(--wax); stroke-width: 1.4 }
  .rim { display: none }
  .emblem { fill: var(--wax) }
}
