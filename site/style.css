@import "stet/look";

@palette { color: #8a5a14; gray: warm; buttons: ink }

:root {
  --font-serif: "Iowan Old Style", Charter, "Palatino Linotype", Georgia, "Liberation Serif", serif;
  --font-heading: var(--font-serif);
  --font-sans: -apple-system, "Segoe UI", Roboto, "Helvetica Neue", "Liberation Sans", sans-serif;
  --radius: 6px;

  --paper: light-dark(#f6f1e7, #191714);
  --sheet: light-dark(#fffdf8, #23201c);
  --ink: light-dark(#26211b, #eee7da);
  --soft-ink: light-dark(#6b6254, #b0a694);
  --rule: light-dark(#e0d7c5, #423c33);
  --manila: light-dark(#f3e2b8, #453a25);
  --gold: #f0b52b;
  --on-gold: #2b2005;
  --good: light-dark(#276b43, #7fd0a0);
  --bad: light-dark(#b02a2a, #ff9488);
}

body { background: var(--paper); color: var(--ink); }

/* Each reviewer has one color in every figure. */
.by-stone { --reviewer: light-dark(#b4491f, #f0936a); }
.by-marsh { --reviewer: light-dark(#25786a, #62c6b3); }
.by-brook { --reviewer: light-dark(#2f62b3, #8ab2f5); }
.by-vale { --reviewer: light-dark(#8c48a0, #d29be2); }
.reviewer { color: var(--reviewer); font-weight: 700; }

main { max-width: 70rem; margin: 0 auto; padding: 0 1rem 6rem; }

.prose {
  max-width: 39rem;
  margin: 0 auto;
  font: 1.24rem/1.58 var(--font-serif);
}
.prose h2 { margin: 5rem 0 1rem; font-size: 2.1rem; font-weight: 400; line-height: 1.15; }
.prose p, .prose ol { margin: 0 0 1.1rem; }
.prose li { margin-bottom: 0.7rem; }
.prose .try { padding-left: 1rem; border-left: 3px solid var(--gold); font-style: italic; }

figure {
  display: grid;
  grid-template-columns: minmax(0, 1fr);
  gap: 1.1rem;
  margin: 2.2rem 0;
  padding: 1.5rem;
  border: 1px solid var(--rule);
  border-radius: 10px;
  background: var(--sheet);
  font-size: 0.92rem;
  font-variant-numeric: tabular-nums;
}
figure h3 {
  margin: 0;
  color: var(--soft-ink);
  font: 700 0.74rem/1.3 var(--font-sans);
  letter-spacing: 0.08em;
  text-transform: uppercase;
}
figure :is(.gaps, .results, .scores) :is(table, thead, tbody, tr, th, td) { background: var(--sheet); }
figure p { margin: 0; }
figcaption { color: var(--soft-ink); font-size: 0.86rem; }

.controls {
  display: flex;
  flex-wrap: wrap;
  align-items: center;
  gap: 0.7rem 2rem;
  padding-bottom: 1rem;
  border-bottom: 1px solid var(--rule);
}
.controls > :is(.slider, :has(.slider)) { flex: 1 1 11rem; }
.with-shortlist { display: grid; grid-template-columns: minmax(0, 1fr) 15rem; gap: 1rem 2rem; }

/* A candidate's name, which is gold if they're one of the best six. */
.tag {
  padding: 0 0.35em;
  border: 1.5px solid var(--reviewer, var(--rule));
  border-radius: 1em;
  background: var(--sheet);
  font-size: 0.74rem;
  line-height: 1.45;
  text-align: center;
  white-space: nowrap;
}
.tag.deserving {
  border-color: var(--reviewer, var(--gold));
  background: var(--gold);
  color: var(--on-gold);
  font-weight: 700;
}
.tag.plotted {
  position: absolute;
  min-width: 1.25rem;
  translate: -50% -50%;
  transition: left 0.3s, top 0.3s;
  cursor: default;
}

@media (width < 64rem) {
  .tag .rest { display: none; }
}

@media (width < 52rem) {
  .with-shortlist { grid-template-columns: minmax(0, 1fr); }
  .prose { font-size: 1.14rem; }
  .prose h2 { margin-top: 3.5rem; font-size: 1.75rem; }
  figure { margin-inline: -0.5rem; padding: 1rem 0.75rem; }
  .controls button { flex: auto; padding-inline: 0.4rem; font-size: 0.78rem; }
  .controls .row { --gap: 0.2rem; }

  /* These tables are read across and down, so on a phone they shrink instead of becoming cards. */
  figure :is(.gaps, .results, .scores) :is(table, th, td, th *, td *) { min-width: 0; white-space: normal; }
  figure :is(.gaps, .results, .scores) :is(th, td) { padding-inline: 0.2rem; font-size: 0.76rem; }
  figure .gaps td:nth-child(n + 3), figure .gaps td b { white-space: nowrap; }
}

@media (width < 22.5rem) {
  figure { margin-inline: -0.75rem; }
  .controls .segmented { max-width: 100%; }
  .controls button { white-space: normal; }
}

/* Forced colors take away backgrounds, so whatever is drawn with one has to opt out, or have an
   edge. Gold always has an edge, since it's faint on white. */
@media (forced-colors: active) {
  .tag.deserving { forced-color-adjust: none; border-color: CanvasText; }
}

@media (prefers-reduced-motion: reduce) {
  * { transition: none !important; animation: none !important; }
}
