header { display: grid; grid-template-columns: 1fr 26rem; align-items: center; gap: 2.5rem 4rem; min-height: min(86vh, 46rem); padding: 3rem 1.5rem 0; }
h1 { max-width: 6.5em; margin: 0 0 1.6rem; font-size: clamp(3rem, 7.4vw, 5.6rem); font-weight: 400; line-height: 0.98; }
h1 em { color: var(--soft-ink); white-space: nowrap; }
h1 em::before { content: "\A"; white-space: pre; }
.lede { max-width: 31rem; margin: 0 0 1rem; font: 1.45rem/1.4 var(--font-serif); }
.quiet { color: var(--soft-ink); font-size: 1.14rem; }

.folder { position: relative; padding: 1rem; border-radius: 0 10px 10px; background: var(--manila); box-shadow: 0 14px 30px -14px #3b2a0a88; rotate: 1.5deg; }
.folder::before { content: ""; position: absolute; bottom: calc(100% - 1px); left: 0; width: 36%; height: 1.2rem; border-radius: 10px 16px 0 0; background: inherit; }
.page { padding: 1.3rem 1.5rem; background: var(--sheet); box-shadow: 0 1px 4px #0003; rotate: -2.5deg; }
small, dt { color: var(--soft-ink); font-size: 0.68rem; letter-spacing: 0.08em; text-transform: uppercase; }
.applicant { margin: 0 0 0.6rem; font: 2.8rem/1.1 var(--font-serif); }
dl { display: grid; grid-template-columns: 1fr 0.8fr 1.3fr; gap: 0.5rem; margin: 0; }
dd { margin: 0; font-family: var(--font-serif); font-size: 1.35rem; white-space: nowrap; }
.writing { display: grid; place-items: center; height: 7.4rem; margin-top: 1rem; background: repeating-linear-gradient(var(--paper) 0 0.4rem, transparent 0 1rem); }
.stamp {
  margin: 0;
  padding: 0.1em 0.5em;
  border: 5px double;
  border-radius: 8px;
  color: var(--bad);
  font-size: 1.9rem;
  font-weight: 800;
  letter-spacing: 0.1em;
  text-transform: uppercase;
  rotate: -8deg;
  animation: stamp 0.22s ease-in;
}
.stamp.invited { color: var(--good); rotate: 5deg; }

@keyframes stamp { from { opacity: 0; scale: 1.4; } }

#hand-to { margin: 1.8rem 0 0.6rem; font: italic 1.14rem var(--font-serif); text-align: center; }
.choices { display: grid; grid-template-columns: repeat(4, 1fr); gap: 0.5rem; --face-size: 2.8rem; }
button { flex-direction: column; gap: 0.3rem; height: auto; padding: 0.6rem 0; border: 2px solid var(--rule); background: var(--sheet); color: var(--reviewer); font-weight: 700; }
button:hover, button[aria-pressed="true"] { border-color: var(--reviewer); }

@media (width < 60rem) {
  header { grid-template-columns: minmax(0, 26rem); justify-content: center; gap: 1.8rem; padding: 2rem 0.25rem 0; }
  h1 { margin-bottom: 1rem; }
  .lede { font-size: 1.14rem; }
  .writing { height: 5.4rem; }
}
