.results :global(td) { padding-block: 0.25rem; }
small { display: block; color: var(--soft-ink); }
.result { display: flex; align-items: center; justify-content: start; gap: 0.1rem 0.6rem; width: 100%; padding: 0.3rem 0.5rem; border: 2px solid transparent; border-radius: 6px; font-weight: 700; }
.result:hover { border-color: var(--rule); }
.result[aria-pressed="true"] { border-color: var(--ink); }
.result .muted { font-style: italic; font-weight: 400; }
.stale { opacity: 0.5; }

/* The mask cuts the bar into the shortlist's six places. */
.seats { width: min(7.5rem, 8vw); height: 0.8rem; background: var(--rule); mask: linear-gradient(90deg, black 85%, transparent 0) 0 0 / calc(100% / 6); }
.filled { display: block; height: 100%; background: var(--gold); transition: width 0.3s; }

@media (width < 52rem) {
  .result { flex-direction: column; padding: 0.2rem 0.1rem; font-size: 0.8rem; }
  .seats { width: 2.25rem; height: 0.5rem; }
}

@media (forced-colors: active) {
  .seats { forced-color-adjust: none; border-block: 1px solid CanvasText; background: Canvas; }
  .filled { box-shadow: inset 0 0 0 1px CanvasText; }
}
