figure { --verdict: var(--ink); }
.fits { --verdict: var(--good); }
.objects { --verdict: var(--bad); }
.answer { color: var(--verdict); font: 1.35rem/1.3 var(--font-serif); text-align: center; }

.rulers { position: relative; display: grid; grid-template-rows: 6.4rem 6.4rem; gap: 2.6rem; }
svg { position: absolute; top: 6.4rem; width: 100%; height: 2.6rem; }
path { fill: none; stroke: var(--verdict); stroke-width: 3; vector-effect: non-scaling-stroke; transition: d 0.3s; }

.ruler { position: relative; }
.reviewer { position: absolute; top: 0; }
.wood {
  position: absolute;
  bottom: 0;
  border-radius: 3px;
  background: color-mix(in srgb, var(--reviewer) 18%, transparent);
  height: 1.6rem;
  transition: left 0.3s, right 0.3s;
}
.mark { position: absolute; bottom: 0; width: 2px; height: var(--stem); background: var(--reviewer); margin-left: -1px; transition: left 0.3s; }
.mark.shared { --reviewer: var(--verdict); width: 3px; }
.tag { position: absolute; z-index: 1; min-width: 1.25rem; top: 0; left: 50%; translate: -50% -50%; }
.shared .tag { background: var(--verdict); color: var(--sheet); font-weight: 700; }

/* The lower ruler is the upper one's mirror image. */
.by-marsh :is(.wood, .mark) { top: 0; bottom: auto; }
.by-marsh .reviewer { top: auto; bottom: 0; }
.by-marsh .tag { top: 100%; }

/* Stone's best four are closer together than a tag is wide here, so their tags fan out. */
@media (width < 52rem) {
  .by-stone .mark:is(:nth-last-child(4), :nth-last-child(1)) { height: 42%; }
  .by-stone .mark:nth-last-child(3) { height: 90%; }
  .by-stone .mark:is(:nth-last-child(4), :nth-last-child(3)) .tag { translate: -80% -50%; }
  .by-stone .mark:is(:nth-last-child(2), :nth-last-child(1)) .tag { translate: -20% -50%; }
}

@media (forced-colors: active) {
  .wood { forced-color-adjust: none; border: 1px solid CanvasText; }
  .mark { background: CanvasText; }
}
