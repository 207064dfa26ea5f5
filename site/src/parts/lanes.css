.lane { display: grid; grid-template-columns: 10rem minmax(0, 1fr); align-items: center; column-gap: 1rem; }
.field { position: relative; height: 5.6rem; border-bottom: 2px solid var(--reviewer); }
svg { position: absolute; inset: 0; width: 100%; height: 100%; }
path { fill: none; stroke: var(--reviewer); stroke-width: 1.5; opacity: 0.65; vector-effect: non-scaling-stroke; transition: d 0.3s; }
.invited { position: absolute; inset: 0; border-left: 1.5px dashed var(--soft-ink); background: color-mix(in srgb, var(--gold) 13%, transparent); transition: left 0.3s; }
.invited span { position: absolute; right: 0; bottom: 100%; color: var(--soft-ink); font-size: 0.74rem; }
.lanes { padding-top: 0.8rem; }
.axis { position: relative; height: 1.4rem; color: var(--soft-ink); font-size: 0.74rem; }
.axis span { position: absolute; top: 0.25rem; translate: -50%; }

@media (width < 52rem) {
  .lanes { padding-top: 0; }
  .lane { grid-template-columns: minmax(0, 1fr); }
  .heading { padding-top: 0.35rem; }
  .heading :global(.slider) { display: grid; grid-template-columns: 10rem 1fr; align-items: center; }
  .field { height: 4.4rem; }
  .invited span { top: 0; right: 0.2rem; }
}
