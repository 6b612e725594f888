.postmark { display: block; width: 100%; min-height: 0; padding: 0; border: 0; background: none; opacity: 1 }

.face {
  --wax-size: 1.45rem;
  position: relative;
  display: grid;
  justify-items: center;
  padding: 0.2rem 0 0.15rem;
  border: 1px solid #a8966c;
  border-radius: 3px;
  color: var(--ink);
  background: #fffdf5;
}

.lost { border-style: dashed; background: #fffdf540 }
.postmark:enabled:hover .face { border-color: var(--ink) }
.selected .face { background: var(--highlighter); box-shadow: 0 0 0 1.5px var(--ink) }
.postmark[aria-current] .face { background: #efe1f8; box-shadow: 0 0 0 2px var(--supposed) }

.position { position: absolute; top: 1px; left: 2px; color: var(--ink-soft); font: 0.58rem/1 var(--font-typed) }
.initial { font: 700 1.25rem/1.1 var(--font-typed) }
.penciled { color: var(--pen); font: italic 400 1.2rem/1.375rem var(--font-written) }
.unknown { color: #857552 }
