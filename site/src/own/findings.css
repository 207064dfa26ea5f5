.findings { display: grid; grid-template-columns: minmax(0, 1fr); gap: 1.4rem; }
p, li { overflow-wrap: anywhere; }
.mistake { color: var(--bad); font-weight: 700; }

/* A screen reader has to find this before it has words, so it's taken out of the grid and not hidden. */
.mistake:empty { position: absolute; }

.warning-note { display: grid; gap: 0.4rem; padding-left: 0.8rem; border-left: 3px solid var(--bad); }
ul { margin: 0; padding-left: 1.2rem; }
li { margin: 0; }
