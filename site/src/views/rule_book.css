.book {
  --wax-size: 1.4rem;
  padding: 0.2rem 0.6rem 0.6rem 0.8rem;
  overflow: hidden;
  border-left: 9px solid #6d231e;

  :global(div:has(> table)) { border: 0; border-radius: 0; background: none; box-shadow: none }
  :global(table) { width: 100%; table-layout: fixed; background: none }
  :global(tr) { --row-background: var(--paper); height: auto; background: none }
  :global(:is(th, td)) { height: auto; padding: 0; border: 0; border-bottom: 1px solid var(--ruling); background: none }
  :global(:is(th, td):not(:first-child)) { border-left: 1px solid var(--ruling) }
  :global(thead th) { border-bottom: 3px double var(--refused) }
  :global(thead th:first-child) { width: 5.3rem }
}

.heading { display: flex; align-items: center; justify-content: center; gap: 0.2rem; height: 2.3rem; color: var(--ink); font-size: 0.9rem }
th:first-child .heading { justify-content: start; color: var(--ink-soft); font-style: italic; font-weight: 400 }

.ministry { display: block; font-size: 1rem; font-weight: 400 }
.ministry::first-letter { font-weight: 700; font-size: 1.15rem }

.rule {
  display: flex;
  align-items: center;
  justify-content: center;
  gap: 0.3rem;
  width: 100%;
  height: 2.35rem;
  min-height: 0;
  padding: 0 0.2rem;
  border-radius: 0;
  color: var(--pen);
  font: italic 1.15rem var(--font-written);
  outline-offset: -3px;

  &:hover { background: #ffe68066 }
  &.printed { color: var(--ink); background: #e9dfc4; font: 700 1.15rem var(--font-typed) }
  &[aria-pressed="true"] { background: var(--highlighter); box-shadow: inset 0 0 0 2px var(--ink) }
}

.arrow { margin-right: 0.25rem; font: 0.85rem var(--font-sans); opacity: 0.75 }

.roomy .rule { justify-content: space-between; padding: 0 0.45rem; font-size: 1rem }
.roomy .rule.printed { font-size: 0.88rem; letter-spacing: -0.03em }

/* The open rule may be stuck over the end of this column. In a grid it couldn't leave its own row. */
@media (width >= 1180px) {
  .panel { display: flex; flex-direction: column }
  .panel > :global(*) { flex: none }
}

@media (width < 420px) {
  .book:not(.roomy) { --wax-size: 1.2rem; padding-inline: 0.5rem 0.3rem }
  .book :global(thead th:first-child) { width: 4.6rem }
  .heading { gap: 0.1rem; font-size: 0.82rem }
  .rule { gap: 0.15rem }
}
