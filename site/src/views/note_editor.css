.editor { --pen: var(--supposed); --chosen: #efe1f8; gap: 0.25rem; padding-top: 0.25rem; border-top-color: var(--supposed) }
p { margin: 0; color: var(--ink-soft); font-style: italic }

.shortlists { display: grid; grid-template-columns: minmax(0, 5fr) minmax(0, 3fr); gap: 0.6rem }

.shortlists .choices { --wax-size: 1.15rem; display: grid; align-items: stretch; gap: 0.2rem }
.shortlists .choices button { min-height: 2.3rem; padding: 0; font-size: 0.88rem }
.offices { grid-template-columns: repeat(3, minmax(0, 1fr)) }
.seals { grid-template-columns: repeat(2, minmax(0, 1fr)) }
.seals button { flex-direction: column; gap: 0 }
