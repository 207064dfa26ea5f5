.file {
  position: relative;
  display: flex;
  justify-content: space-between;
  gap: 0;
  width: 100%;
  height: 2rem;
  min-height: 0;
  padding: 0 0.6rem;
  border: 1px solid var(--rule);
  border-radius: 4px;
  background: var(--sheet);
  font-weight: 400;
  cursor: grab;
  user-select: none;
  -webkit-user-select: none;
}
.file:hover, .file.shared { border-color: var(--reviewer); }
.file.deserving { background: var(--gold); color: var(--on-gold); font-weight: 700; }

/* A shared file has a clip in the color of each of its other readers. */
.clips { position: absolute; top: -3px; right: 2.2rem; display: flex; gap: 3px; }
i { width: 0.6rem; height: 1.3rem; border-radius: 2px 2px 6px 6px; background: var(--reviewer); }

@media (width < 52rem) {
  .file { height: 2.3rem; padding: 0 0.3rem; font-size: 0.8rem; }
}

@media (width < 66rem) {
  .clips { right: 0.3rem; }
  i { height: 0.7rem; }
}

@media (forced-colors: active) {
  .file.deserving { forced-color-adjust: none; border-color: CanvasText; outline-color: Highlight; }
  i { forced-color-adjust: none; box-shadow: 0 0 0 1px CanvasText; }
}
