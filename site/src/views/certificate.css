#certificate {
  display: grid;
  justify-items: center;
  gap: 0.6rem;
  padding: 1.1rem 1.2rem;
  outline: 3px double var(--brass-dark);
  outline-offset: -8px;
  text-align: center;
  /* The stamp comes down from wider than a phone, which would widen the whole page. */
  overflow: clip;

  h3 { margin: 0; border: 4px double; color: var(--approved); font-size: 1.5rem; animation-duration: 0.45s }
  p { margin: 0; line-height: 1.3 }
  #hints-taken { color: var(--ink-soft); font-style: italic }
  .row { --gap: 0.4rem; justify-content: center }
}
