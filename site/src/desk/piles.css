.piles { display: grid; grid-template-columns: repeat(4, minmax(0, 1fr)); --face-size: 2.8rem; }
.pile {
  display: flex;
  flex-direction: column;
  align-items: center;
  margin: 0 0.3rem;
  padding: 0 0.5rem 0.6rem;
  border: 2px solid transparent;
  border-radius: 8px;
  background: color-mix(in srgb, var(--reviewer) 9%, transparent);
}
.pile :global(.face) { position: relative; margin-top: -1.4rem; }
.correction { color: var(--soft-ink); font-size: 0.78rem; text-align: center; }
ul { display: grid; grid-template-columns: minmax(0, 1fr); gap: 5px; width: 100%; margin: 0.4rem 0 0; padding: 0; list-style: none; }
li { margin: 0; animation: land 0.3s; }

.pile.open { border: 2px dashed var(--reviewer); }
.pile.open.target { border-style: solid; background: color-mix(in srgb, var(--reviewer) 24%, transparent); }
.pile.target:not(.open) ul, .leaving { opacity: 0.4; }
.piles:has(.held) { cursor: grabbing; }
.held {
  position: fixed;
  z-index: 10;
  padding: 0.5rem 1rem;
  border: 1px solid var(--soft-ink);
  border-radius: 4px;
  background: var(--manila);
  box-shadow: 0 8px 18px #0005;
  font-weight: 700;
  white-space: nowrap;
  translate: -50% -110%;
  rotate: -4deg;
  pointer-events: none;
}

@keyframes land { from { opacity: 0; } }

@media (width < 52rem) {
  .pile { margin: 0 2px; padding: 0 2px 0.3rem; }
  .correction { font-size: 0.72rem; }
}

/* Every pile has a solid border here and no tint, so the one that would take the file is ringed. */
@media (forced-colors: active) {
  .pile.open.target { outline: 3px solid Highlight; }
}
