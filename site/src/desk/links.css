.links { position: relative; height: 6.5rem; }
svg { display: block; width: 100%; height: 100%; }
path { fill: none; stroke: color-mix(in srgb, var(--ink) 18%, transparent); stroke-dasharray: 3 5; stroke-width: 1.5; vector-effect: non-scaling-stroke; transition: stroke 0.4s; }
path.shared { stroke: var(--ink); stroke-dasharray: none; stroke-width: 2.5; }
.tag { border-color: var(--ink); }
