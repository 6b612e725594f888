.editor {
  display: grid;
  gap: 0.4rem;
  padding: 0.45rem 0.7rem 0.7rem;
  border-top: 4px solid var(--highlighter);

  header { display: flex; align-items: center; gap: 0.25rem }
  header button { padding-inline: 0.3rem }
  h3 { flex: 1; margin: 0; font-size: 0.95rem; text-wrap: wrap }
}

.choices {
  --wax-size: 1.3rem;
  display: flex;
  align-items: center;
  gap: 0.3rem;

  > span { flex: 0 0 4.4rem; color: var(--ink-soft); font-size: 0.92rem; font-style: italic; white-space: nowrap }

  button {
    flex: 1 1 auto;
    gap: 0.2rem;
    min-width: 0;
    min-height: 2.4rem;
    padding: 0 0.2rem;
    border: 1px solid #a8966c;
    background: #fffdf5;
    font-size: 0.92rem;

    &:enabled:hover { border-color: var(--pen) }
    &[aria-pressed="true"] { border-color: var(--pen); color: var(--pen); background: #dfe7fb; box-shadow: inset 0 0 0 1px var(--pen); opacity: 1 }
  }
}

.arrow { font-size: 0.8rem; opacity: 0.75 }

.prompt {
  margin: 0;
  padding: 1rem 1.25rem;
  border: 1px dashed #ffffff50;
  border-radius: 4px;
  color: var(--on-desk);
  font-style: italic;
  text-align: center;
}

@media (width < 760px) {
  .editor {
    position: fixed;
    inset: auto 0 0;
    z-index: 10;
    padding-bottom: max(0.7rem, env(safe-area-inset-bottom));
    border-radius: 10px 10px 0 0;
    box-shadow: 0 -4px 18px #0008;
  }
}

/* Until there's room for the map beside the book, the open rule stays in view as the page scrolls. */
@media (760px <= width < 1180px) {
  .editor { position: fixed; inset: auto 1.25rem 0.6rem calc(50% + 0.5rem); z-index: 10; box-shadow: 0 0 18px #000a }
}
