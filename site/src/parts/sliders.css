.words { white-space: nowrap; }
b { color: var(--reviewer, var(--ink)); }
span { color: var(--soft-ink); }
input { display: block; width: 100%; height: 1.75rem; margin: 0; background: none; appearance: none; cursor: ew-resize; }

/* The tracks aren't filled from the left, since most of these sliders have their zero in the middle. */
input::-webkit-slider-runnable-track { background: linear-gradient(var(--soft-ink) 0 0) center / 100% 2px no-repeat; }
input::-webkit-slider-thumb { border: 0; box-shadow: none; background: var(--reviewer, var(--ink)); }
input:focus-visible { outline: 2px solid var(--reviewer, var(--ink)); outline-offset: 2px; }
input::-moz-range-track, input::-moz-range-progress { background: var(--soft-ink); }
input::-moz-range-thumb { background: var(--reviewer, var(--ink)); }

/* The words always take two lines here, since wrapping would move the slider while it's held. */
@media (width < 22.5rem) {
  b { display: block; }
}

@media (forced-colors: active) {
  input { forced-color-adjust: none; --soft-ink: CanvasText; --reviewer: CanvasText; }
}
