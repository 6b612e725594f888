.desk { max-width: 98rem; margin: 0 auto; color: var(--ink); background: none }

.masthead {
  display: flex;
  flex-wrap: wrap;
  align-items: center;
  gap: 0.6rem 0.7rem;
  margin: 0 1.25rem 0.6rem;
  padding: 0.6rem 0;
  border-bottom: 3px double #d3ab5c70;
  color: var(--on-desk);

  img { width: 2.7rem; height: 2.7rem; rotate: -8deg; filter: drop-shadow(0 2px 2px #0008) }
  hgroup { flex: 1 1 16rem; display: block }
  h1 { margin: 0; font-size: 1.6rem; line-height: 1.1; letter-spacing: 0 }
  p { margin: 0; color: var(--on-desk-soft); font-style: italic; line-height: 1.25 }
}

/* The three layouts. scrolling.css says what each one pins, and what scrolls. */
main { display: grid; gap: 1.25rem; padding-inline: 1.25rem }

@media (width < 760px) {
  .masthead { margin-inline: 0.6rem }
  .masthead h1 { font-size: 1.4rem }
  .desk { background: var(--desk) }
  main { padding-inline: 0.6rem }
}

@media (760px <= width < 1180px) {
  main { grid-template-columns: repeat(2, minmax(0, 1fr)); grid-template-rows: auto 1fr; gap: 1rem }
  main > :global(:first-child) { grid-row: span 2 }
}

/* With room for three columns, the desk fits the window and each column scrolls by itself. */
@media (width >= 1180px) {
  .desk { display: grid; grid-template-rows: auto minmax(0, 1fr); height: 100dvh }

  main { grid-template-columns: minmax(0, 1.08fr) repeat(2, minmax(0, 1fr)); gap: 0; padding-inline: 0.6rem }

  main > :global(*) {
    grid-auto-rows: max-content;
    padding: 0 0.65rem 1rem;
    scrollbar-color: var(--brass-dark) #0000;
    scrollbar-width: thin;
  }
}
