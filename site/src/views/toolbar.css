.toolbar { display: flex; align-items: center; gap: 0.3rem }

button {
  border: 1px solid #ffffff30;
  color: var(--on-desk);
  background: #ffffff0d;

  &:enabled:hover { background: #ffffff26 }
  &:focus-visible { outline: 2px solid var(--highlighter) }
}

.brass {
  border-color: var(--brass-dark);
  color: var(--ink);
  background: linear-gradient(#ecd18f, var(--brass));

  &:enabled:hover { background: #f3dca0 }
}

#docket { margin-right: 0.5rem }

@media (width < 760px) {
  .toolbar { flex: 1 1 100%; flex-wrap: wrap }
  #docket { flex-basis: 100%; margin: 0 }
  #help, .brass { flex: 1 }
}
