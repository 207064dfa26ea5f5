.words { white-space: nowrap; }
b { color: var(--reviewer, var(--ink)); }
span { color: var(--soft-ink); }
input { display: block; width: 100%; height: 1.75rem; margin: 0; --primary-text: var(--reviewer, var(--ink)); color: var(--primary-text); cursor: ew-resize; }
