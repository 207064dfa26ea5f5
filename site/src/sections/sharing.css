figure { scroll-margin-top: 1rem; }
.controls { justify-content: space-between; column-gap: 1rem; }
.news { display: flex; justify-content: space-between; gap: 1rem; padding: 0.7rem 0.3rem 0; }
.refused { color: var(--bad); font-weight: 700; }
.workings { align-items: start; padding-top: 1.2rem; border-top: 1px solid var(--rule); }
.workload { white-space: nowrap; }

.assumption { padding: 0.6rem 0.8rem; border-radius: 6px; background: var(--manila); font-size: 0.86rem; }
.no-shortlist { color: var(--soft-ink); }
.no-shortlist .tally { margin: 0.2rem 0 0.5rem; color: var(--ink); font: 1.7rem/1.2 var(--font-serif); }
ul { display: grid; justify-items: start; gap: 0.5rem; margin: 0.9rem 0; padding: 0; list-style: none; }
li { margin: 0; padding: 0.3rem 0.9rem; border: 1.5px dashed var(--soft-ink); border-radius: 2rem; word-spacing: 0.4rem; }

@media not (pointer: coarse) {
  .touch-only { display: none; }
}

@media (width < 52rem) {
  ul { display: flex; flex-wrap: wrap; }
}
