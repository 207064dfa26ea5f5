.piles { display: grid; grid-template-columns: repeat(4, minmax(0, 1fr)); --face-size: 2.8rem; }
.pile {
  display: flex;
  flex-direction: column;
  align-items: center;
  margin: 0 0.3rem;
  padding: 0 0.5rem 0.6rem;
  border: 2px solid transparent;
  border-radius: 8px;
  background: color-mix(in srgb, var(--reviewer) 9%, transparent);
}
.pile :global(.face) { position: relative; margin-top: -1.4rem; }
.correction, .idle { color: var(--soft-ink); font-size: 0.78rem; text-align: center; }
ul { display: grid; grid-template-columns: minmax(0, 1fr); gap: 5px; width: 100%; margin: 0.4rem 0 0; padding: 0; list-style: none; }
li { margin: 0; animation: land 0.3s; }

@keyframes land { from { opacity: 0; } }

@media (width < 52rem) {
  .pile { margin: 0 2px; padding: 0 2px 0.3rem; }
  .correction { font-size: 0.72rem; }
}
