p, ul { margin: 0.8rem 0 0; font-size: 1.03rem; line-height: 1.35 }
ul { display: grid; gap: 0.45rem; padding-left: 1.1rem }
li { margin: 0 }

figure { display: flex; flex-wrap: wrap; align-items: center; gap: 0.6rem 1rem; margin: 0.8rem 0 0; padding: 0.7rem 0.9rem; border-radius: 4px; background: var(--manila) }
figcaption { flex: 1 1 16rem; margin: 0; color: var(--ink); font-size: 1rem; line-height: 1.3 }
.stops { display: grid; grid-auto-flow: column; grid-auto-columns: 2.6rem; gap: 0.5rem }

.keys { display: flex; flex-wrap: wrap; gap: 0.4rem 0.8rem; padding-top: 0.7rem; border-top: 1px solid var(--ruling); color: var(--ink-soft); font-size: 0.88rem }
.lead { flex-basis: 100% }

@media (hover: none) {
  .keys { display: none }
}
