/*
What's pinned to the screen, and how far anything that's scrolled into view keeps from it.
src/state/scrolling.stet decides what to scroll to, and when.

The warning bars are always pinned to the top, and an open rule or stop (.editor) to the bottom.

  Layout          Width          What scrolls    What else is pinned
  One column      under 760px    the page        the slips, at the top, if it's 700px high or more
  Two columns     under 1180px   the page        the slips, as the left column
  Three columns   any wider      each column     the whole desk, which fits the window

A media query can't read a variable, so those two widths are repeated in style.css, app.css,
slips.css, rule_book.css and toolbar.css, and the first in scrolling.stet. Change them together.
*/

:root {
  /* These are about 1rem more than an open rule and an open stop are high on a phone. Change them
     along with the sizes of .editor, .choices and .shortlists. */
  --open-rule-room: 10.5rem;
  --open-stop-room: 12rem;

  /* This clears one toast of one line. */
  --toast-room: 3.75rem;

  /* warnings.css and slips.css take their sizes from these. */
  --warning-height: 2rem;
  --max-slip-width: 26rem;
}

/* Every layout */

/* How much of the screen's top and bottom is taken just now. */
:root { --warnings-room: 0px; --editor-room: 0.5rem }
:root:has(#warnings > p) { --warnings-room: var(--warning-height) }
:root:has(#warnings > p + p) { --warnings-room: calc(2 * var(--warning-height)) }
:root:has(.editor) { --editor-room: var(--open-rule-room) }
:root:has(#open-stop) { --editor-room: var(--open-stop-room) }

/* The page, what's scrolled to, a dialog and a toast all keep below the warnings. */
.desk { padding-top: var(--warnings-room) }
:root { scroll-padding-top: calc(var(--warnings-room) + 0.25rem) }

@media screen {
  dialog { top: var(--warnings-room); max-height: calc(100% - var(--warnings-room) - 2.25rem) }
}

/* Toasts go at the top, since the bottom is for the open rule and a test letter's report. */
.toasts { --toasts-inset: var(--warnings-room) auto auto 0.6rem }

.editor { z-index: 10 }

/* A stop comes into view with its slip's heading above it, and room below for a misfit or a dispute. */
.postmark { scroll-margin-block: 2.5rem 4rem }

/* A memo comes into view with the slip that it's about, whose heading and stops are 7rem high. */
#memo { scroll-margin: 7rem 1rem 1rem }

/* One column or two */

@media (width < 1180px) {
  .editor { position: fixed }
  :root { scroll-padding-bottom: var(--editor-room) }

  /* The end of the page can always be scrolled clear of an open stop, which is the taller. */
  main { padding-bottom: var(--open-stop-room) }
}

/* One column */

@media (width < 760px) {
  .editor { inset: auto 0 0 }

  /* The pile goes sideways, and snaps to a slip. With its margins a slip is nearly as wide as the
     pile, so scrolling it into view centers it. */
  .pile { scroll-snap-type: x mandatory }
  .slip { scroll-snap-align: center; scroll-margin-inline: max(0px, 50vw - var(--max-slip-width) / 2 - 1rem) }
}

/* The slips' height changes, so scrolling.stet measures it. */
@media (width < 760px) and (height >= 700px) {
  .slips { position: sticky; top: var(--warnings-room); z-index: 5; background: var(--desk) }
  .slips ~ * :is(a, button, select, [tabindex], #map, #report, #memo) { scroll-margin-top: var(--slips-height) }
}

/* Elsewhere a toast is over the slips' heading or the title, but here anything may be under it. */
@media (width < 760px) and (height < 700px) {
  :root:has(.toast) { scroll-padding-top: calc(var(--warnings-room) + var(--toast-room)) }
}

/* Two columns */

@media (760px <= width < 1180px) {
  .editor { inset: auto 1.25rem 0.6rem calc(50% + 0.5rem) }
  .slips { position: sticky; top: calc(var(--warnings-room) + 0.5rem); max-height: calc(100dvh - var(--warnings-room) - 1rem) }
}

/* Three columns */

@media (width >= 1180px) {
  main > * { overflow: hidden auto; scroll-padding-block: 0.25rem }

  /* The open rule follows the book, but goes no lower than the bottom of the window. So it can only
     cover the book's cells, and a memo about a wrong rule. */
  .editor { position: sticky; bottom: -0.5rem }
  .rule, .panel > #memo { scroll-margin-bottom: var(--editor-room) }
}
