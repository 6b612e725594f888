@import "stet/look";
@import "./scrolling.css";

@palette { color: #8f2a24; gray: warm }

/* The page is paper on a green leather desk, by day and by night. */
:root {
  --desk: #1f3b36;
  --desk-shade: #142925;
  --on-desk: #f3e9cf;
  --on-desk-soft: #bccbbb;
  --brass: #d3ab5c;
  --brass-dark: #8a6a2b;
  --paper: #fbf5e4;
  --manila: #f1e2b8;
  --complaint: #f6d9cf;
  --ruling: #d9caa3;
  --ink: #2c2620;
  --ink-soft: #665a48;
  --pen: #27479a;
  --supposed: #6b2d8f;
  --approved: #256b3f;
  --refused: #ab231d;
  --highlighter: #ffe680;
  --lift: 0 1px 2px #0006, 0 6px 16px #0004;

  --radius: 5px;
  --font-size: 15px;
  --font-sans: "Iowan Old Style", "Palatino Linotype", Palatino, Georgia, "Liberation Serif", serif;
  --font-heading: var(--font-sans);
  --font-typed: "American Typewriter", "Courier Prime", "Courier New", "Liberation Mono", monospace;
  --font-written: "Segoe Print", "Bradley Hand", "Chalkboard SE", var(--font-sans);
}

html { background: var(--desk) }

body {
  min-height: 100dvh;
  color: var(--ink);
  background: radial-gradient(ellipse at 50% 20%, #2b5049, var(--desk) 55%, var(--desk-shade)) fixed;
  font-variant-numeric: lining-nums;
}

/* Whatever is drawn in a seal's color takes it from one of these. */
.wax-red { --wax: #bb2f2a; --wax-shade: #7d1a17; --wax-emblem: #ffe3dc }
.wax-blue { --wax: #2c62b8; --wax-shade: #193d7a; --wax-emblem: #dfeaff }
.wax-gold { --wax: #e0a21b; --wax-shade: #8f6205; --wax-emblem: #5c3d00 }
.wax-green { --wax: #2c8a55; --wax-shade: #175532; --wax-emblem: #dff7e6 }
.wax-unknown { --wax: #9b917d; --wax-shade: #6f6655 }

.panel { display: grid; align-content: start; gap: 0.6rem; min-width: 0 }

.paper { border-radius: 4px; background: var(--paper); box-shadow: var(--lift) }

.panel-heading {
  color: var(--on-desk);
  display: flex;
  align-items: baseline;
  justify-content: space-between;
  gap: 1rem;
  margin: 0;

  h2 { margin: 0; font-size: 1.15rem; font-variant: small-caps; letter-spacing: 0.06em }
  p { margin: 0; font-style: italic }
}

.toasts { width: fit-content; max-width: calc(100vw - 1.2rem) }

dialog {
  color: var(--ink);
  background: var(--paper);

  &.cabinet { width: min(44rem, 100vw - 1.5rem); max-width: none }
  &.cabinet [role="tablist"] { flex-wrap: wrap; row-gap: 0 }
  &.help { width: min(40rem, 100vw - 1.5rem); max-width: none }
  > header { display: flex; align-items: center; justify-content: space-between }
  > header h2 { margin: 0; font-size: 1.4rem }
}

.paper :is(button, .button):not(.primary, .ghost, .plain, [aria-pressed]) { border: 1px solid #a8966c; background: #fffdf5 }

.rubber-stamp {
  padding: 0.05em 0.45em;
  border: 2px solid;
  border-radius: 3px;
  font: 700 0.72rem/1.35 var(--font-typed);
  letter-spacing: 0.08em;
  text-transform: uppercase;
  rotate: -3deg;
  animation: thump 0.25s ease-in;
}

@keyframes thump {
  from { scale: 2.2; opacity: 0 }
}

@media (prefers-reduced-motion: reduce) {
  *, ::before, ::after { animation: none !important; transition: none !important }
}

/* The open rule and the open stop take turns in one place, which scrolling.css pins and keeps room for. */
.editor {
  display: grid;
  grid-template-columns: minmax(0, 1fr);
  gap: 0.4rem;
  padding: 0.45rem 0.7rem 0.7rem;
  border-top: 4px solid var(--highlighter);

  header { display: flex; align-items: center; gap: 0.25rem }
  header button { padding-inline: 0.3rem }
  h3 { flex: 1; margin: 0; font-size: 0.95rem; text-wrap: wrap }
}

.choices {
  --wax-size: 1.3rem;
  display: flex;
  align-items: center;
  gap: 0.3rem;

  > span { flex: 0 0 4.4rem; color: var(--ink-soft); font-size: 0.92rem; font-style: italic; white-space: nowrap }

  button {
    flex: 1 1 auto;
    gap: 0.2rem;
    min-width: 0;
    min-height: 2.4rem;
    padding: 0 0.2rem;
    border: 1px solid #a8966c;
    background: #fffdf5;
    font-size: 0.92rem;

    &:enabled:hover { border-color: var(--pen) }
    &[aria-pressed="true"] { border-color: var(--pen); color: var(--pen); background: var(--chosen, #dfe7fb); box-shadow: inset 0 0 0 1px var(--pen); opacity: 1 }
  }
}

@media (width < 760px) {
  .editor {
    padding-bottom: max(0.7rem, env(safe-area-inset-bottom));
    border-radius: 10px 10px 0 0;
    box-shadow: 0 -4px 18px #0008;
  }
}

@media (760px <= width < 1180px) {
  .editor { box-shadow: 0 0 18px #000a }
}
