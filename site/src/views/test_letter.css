.counter { display: grid; gap: 0.55rem; padding: 0.45rem 0.7rem 0.7rem }

form { display: grid; grid-template-columns: 1.3fr 1fr 1.3fr auto; align-items: end; gap: 0.35rem; max-width: none }
label { gap: 0.1rem; min-width: 0; color: var(--ink-soft); font-size: 0.88rem; font-style: italic; font-weight: 400 }
select { min-width: 0; padding-inline: 0.4rem 1.6rem; background-color: #fffdf5; font-style: normal }
form button { align-self: end; padding-inline: 0.6rem }

#trail { display: grid; grid-template-columns: repeat(auto-fill, minmax(2.3rem, 1fr)); grid-auto-rows: 1fr; gap: 0.3rem }

#report { display: grid; grid-template-columns: minmax(0, 1fr) auto; align-items: center; gap: 0.5rem }

/* The last words of the report lie hidden under the words so far. So it has its full height when Test
   scrolls to it, and can't grow out of view when the letter stops. */
#report::before { content: attr(data-ending); visibility: hidden }
#report::before, #fate { grid-area: 1 / 1; margin: 0; line-height: 1.25 }

.caption { margin: 0; color: var(--ink-soft); font-style: italic; line-height: 1.25 }
