.tally { margin: 0.2rem 0 0.5rem; color: var(--bad); font: 1.7rem/1.2 var(--font-serif); }
.tally.perfect { color: var(--good); }
ol { margin: 0 0 0.7rem; padding: 0; list-style: none; }
li { display: flex; align-items: center; gap: 0.5rem; margin: 0; padding: 0.32rem 0; border-bottom: 1px solid var(--rule); animation: arrive 0.35s; }
.tag { flex: none; width: 3.6rem; font-size: 0.88rem; }
.readers { flex: 1; font-size: 0.72rem; }
.remarks { min-height: 3.4rem; color: var(--soft-ink); font-size: 0.86rem; line-height: 1.35; }
.remarks b { color: var(--ink); }

@keyframes arrive { from { opacity: 0; translate: -1rem; } }

@media (width < 52rem) {
  .tally { font-size: 1.4rem; }
  ol { columns: 9.25rem 2; }
  li { break-inside: avoid; }
}
