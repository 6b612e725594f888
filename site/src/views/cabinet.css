.summary { display: flex; flex-wrap: wrap; justify-content: space-between; gap: 0 1rem; margin: 0 0 0.6rem }

.folders {
  display: grid;
  grid-template-columns: repeat(auto-fill, minmax(3.4rem, 1fr));
  gap: 0.9rem 0.4rem;
  height: min(21rem, 48dvh);
  padding: 1.1rem 0.7rem 0.7rem;
  overflow-y: auto;
  border-radius: 4px;
  background: #4a3524;
  box-shadow: inset 0 3px 10px #000a;
}

.folder {
  position: relative;
  display: flex;
  align-items: center;
  justify-content: center;
  gap: 0.1rem;
  height: 2.6rem;
  border-radius: 0 4px 3px 3px;
  color: var(--ink);
  background: var(--manila);
  font: 700 0.95rem var(--font-typed);
  text-decoration: none;
  transition: translate 0.1s;

  &::before { content: ""; position: absolute; bottom: 100%; left: 0; width: 45%; height: 0.35rem; border-radius: 3px 5px 0 0; background: inherit }
  &:hover { translate: 0 -3px }
  &:focus-visible { outline: 2px solid #fff }
  &.begun { color: var(--pen); background: #fffdf5 }
  &.closed { color: #174a2a; background: #bfdcb4 }
  &[aria-current] { background: var(--highlighter) }
}
