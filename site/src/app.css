.desk { max-width: 98rem; margin: 0 auto; color: var(--ink); background: none }

.masthead { display: flex; align-items: center; justify-content: space-between; gap: 1rem; padding: 0.7rem 1.25rem; color: var(--on-desk) }
h1 { margin: 0; font-size: 1.6rem }

main {
  display: grid;
  grid-template-columns: minmax(0, 1.08fr) minmax(0, 1fr) minmax(0, 1fr);
  gap: 1.25rem;
  padding: 0 1.25rem 1.25rem;
}
