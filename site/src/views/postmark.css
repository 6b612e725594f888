.postmark { container-type: inline-size; display: block; width: 100%; min-height: 0; padding: 0; border: 0; background: none; opacity: 1 }

.face {
  --wax-size: 1.45rem;
  position: relative;
  display: grid;
  justify-items: center;
  padding: 0.2rem 0 0.15rem;
  border: 1px solid #a8966c;
  border-radius: 3px;
  color: var(--ink);
  background: #fffdf5;
}

.lost { border-style: dashed; background: #fffdf540 }
.postmark:enabled:hover .face { border-color: var(--ink) }
.selected .face { background: var(--highlighter); box-shadow: 0 0 0 1.5px var(--ink) }
.postmark[aria-current] .face { background: #efe1f8; box-shadow: 0 0 0 2px var(--supposed) }

.position { position: absolute; top: 1px; left: 2px; color: var(--ink-soft); font: 0.58rem/1 var(--font-typed) }
.initial { font: 700 1.25rem/1.1 var(--font-typed) }
.penciled { color: var(--pen); font: italic 400 1.2rem/1.375rem var(--font-written) }
.unknown { color: #857552 }
.sealing { display: grid; place-items: center }

/* What's supposed is drawn smaller, in a dashed box. */
.supposed { border: 1.5px dashed var(--supposed); border-radius: 2px; color: var(--supposed); text-align: center }
.initial.supposed { width: 1.05rem; height: 1.175rem; margin-block: 0.1rem; font: 700 0.9rem/1.05rem var(--font-sans) }
.sealing.supposed { --wax-size: 1.05rem; width: 1.3rem; height: 1.3rem; margin-bottom: 0.15rem }

/* Shortlists go two abreast, and shrink to fit the narrowest stops. */
.maybe-offices, .maybe-seals { display: grid; grid-template-columns: auto auto; place-content: center; justify-items: center }
.maybe-offices { min-height: 1.375rem; column-gap: 0.1rem; padding-top: 0.35rem; color: var(--supposed); font: 700 min(0.8rem, 40cqw)/0.95 var(--font-sans) }
.count { display: block; padding-top: 0.55rem; font-size: min(0.75rem, 35cqw); white-space: nowrap }
.maybe-seals { --wax-size: min(1rem, 45cqw); min-height: 1.45rem }
