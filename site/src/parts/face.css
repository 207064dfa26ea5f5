.face { flex: none; width: var(--face-size, 2.2rem); height: var(--face-size, 2.2rem); }
.head { fill: var(--reviewer); }
path { fill: none; stroke: var(--sheet); stroke-linecap: round; stroke-width: 1.8; }
.eyes { stroke-width: 3.2; }
