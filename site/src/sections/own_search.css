textarea { width: 100%; min-width: 0; min-height: 9rem; max-height: 20rem; overflow: auto; font-family: ui-monospace, Menlo, Consolas, "Liberation Mono", monospace; white-space: pre; text-overflow: clip; }
label { grid-template-columns: minmax(0, 1fr); font-weight: 700; }
.form { margin-top: -0.6rem; color: var(--soft-ink); font-size: 0.86rem; }
.copy { display: flex; flex-wrap: wrap; align-items: center; gap: 0.3rem 0.7rem; }
.copy small { color: var(--soft-ink); font-size: 0.86rem; }

@media (width >= 52rem) {
  figure { max-width: 48rem; margin-inline: auto; }
}
