.lineup { display: flex; gap: 5px; margin: 0; padding: 1.3rem 0 0; list-style: none; font-size: 0.76rem; }
li { display: flex; flex: 1; flex-direction: column-reverse; gap: 0.3rem; min-width: 0; margin: 0; text-align: center; }
.track { display: flex; flex-direction: column-reverse; height: 11rem; }
.bar { flex: none; border-radius: 3px; background: var(--rule); transition: flex-basis 0.4s; }
.amount { flex: none; color: var(--soft-ink); }
.deserving { font-weight: 700; }
.deserving .bar { background: var(--gold); }
.deserving .amount { color: var(--ink); }

@media (52rem <= width < 66rem) {
  .lineup { font-size: 0.62rem; }
}

@media (width < 52rem) {
  .lineup { flex-direction: column; gap: 2px; padding: 0 2.5rem 0 0; line-height: 1.25; }
  li { flex-direction: row; gap: 0.5rem; }
  .name { width: 2.6rem; text-align: right; }
  .track { flex: 1; flex-direction: row; gap: 0.3rem; height: auto; }
}

/* The edge is a shadow, since a border would give some height to a bar of 0%. */
@media (forced-colors: active) {
  .bar { forced-color-adjust: none; background: color-mix(in srgb, CanvasText 45%, Canvas); box-shadow: inset 0 0 0 1px CanvasText; }
}
