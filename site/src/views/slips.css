.slips { grid-template-rows: auto minmax(0, 1fr) }

.pile { display: grid; align-content: start; gap: 0.6rem; overflow: auto; scrollbar-color: var(--brass-dark) #0000; scrollbar-width: thin }

/* On a phone the slips go sideways, so that the one being worked on is next to the book. */
@media (width < 760px) {
  .slips { gap: 0.2rem; margin: 0 -0.6rem -0.6rem; padding-bottom: 0.5rem }
  .slips > header { padding-inline: 0.6rem }

  .pile {
    grid-auto-flow: column;
    grid-auto-columns: min(96%, var(--max-slip-width));
    align-items: start;
    gap: 0.4rem;
    padding-inline: 0.6rem;
  }
}

.slip {
  --slip-paper: var(--manila);
  padding: 0.35rem 0.7rem 0.6rem 1rem;
  border-radius: 2px 6px 6px 2px;
  /* The left edge is perforated, where the slip was torn from its pad. */
  background: radial-gradient(circle at 0 50%, var(--desk) 2.5px, #0000 3px) 0 0 / 8px 9px repeat-y, var(--slip-paper);
  box-shadow: 0 2px 6px #0005;

  > header { display: flex; align-items: center; gap: 0.5rem; min-height: 1.9rem; margin-bottom: 0.15rem }
  > header button { margin-right: -0.35rem; padding-inline: 0.35rem; color: var(--ink-soft) }
  h3 { flex: 1; margin: 0; font: 700 0.88rem/1.2 var(--font-typed); letter-spacing: -0.02em }
}

.complaint { --slip-paper: var(--complaint) }
.serial { color: var(--refused) }
.approved { color: var(--approved) }
.refused { color: var(--refused) }
.clash, .misfit { margin: 0.4rem 0 0; color: var(--refused); font-style: italic; line-height: 1.25 }
.misfit { color: var(--supposed) }

.route {
  --hop: clamp(0.45rem, 2.4vw, 0.75rem);
  display: grid;
  grid-template-columns: repeat(8, minmax(0, 1fr));
  column-gap: var(--hop);
}

.stop { position: relative; grid-row: 1 }

.hinted { border-radius: 3px; outline: 2px solid var(--pen); outline-offset: 1px }

.stop + .stop::before {
  content: "";
  position: absolute;
  top: calc(50% - 4px);
  left: calc(var(--hop) / -2 - 2px);
  border: 4px solid #0000;
  border-right: 0;
  border-left: 5px solid var(--ink-soft);
}

/* An arrow runs under the stops, from the last one back to where the loop closes. */
.loop {
  position: relative;
  grid-row: 2;
  height: 0.7rem;
  margin: 2px 1.15rem 0.25rem;
  border: 1.5px solid var(--refused);
  border-top: 0;
  border-radius: 0 0 8px 8px;
  color: var(--refused);
  text-align: center;

  &::before {
    content: "";
    position: absolute;
    top: -2px;
    left: -5px;
    border: 4.5px solid #0000;
    border-top: 0;
    border-bottom: 7px solid var(--refused);
  }

  span {
    position: absolute;
    top: 0.2rem;
    left: 50%;
    translate: -50%;
    padding: 0 0.3rem;
    background: var(--slip-paper);
    font-size: 0.8rem;
    font-style: italic;
    line-height: 1.1;
    white-space: nowrap;
  }
}
