#warnings { inset: 0 0 auto; width: auto; margin: 0; padding: 0; overflow: visible; border: 0; background: none }

/* Each is a bar of a known height, so its words shrink to fit a narrow screen. */
p {
  display: flex;
  align-items: center;
  justify-content: center;
  gap: 0.5em;
  height: var(--warning-height);
  margin: 0;
  font-size: min(1rem, 4vw);
  line-height: 1;
}

#unsaved { color: #fff; background: var(--refused) }
#damage { color: var(--ink); background: var(--highlighter) }

button { height: 100%; min-height: 0; color: inherit; font-size: inherit; text-decoration: underline }
