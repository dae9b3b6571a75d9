.cabinet { width: min(46rem, 100vw - 1.5rem); max-width: none }
.drawer { display: grid; grid-template-columns: repeat(4, 1fr); gap: .8rem .6rem }
h2 { outline: none }
h3 { grid-column: 1 / -1 }

.folder {
  --manila: #e6cd96;
  position: relative;
  display: flex;
  flex-direction: column;
  align-items: start;
  justify-content: start;
  gap: .1rem;
  min-height: 4.8rem;
  padding: .45rem .6rem;
  line-height: 1.15;
  text-align: left;
  background: var(--manila);
  border-radius: 0 4px 4px;
  box-shadow: 0 1px 3px #0005;
  cursor: pointer;
  transition: translate .15s;
}
.folder::before { content: ""; position: absolute; bottom: 100%; left: 0; width: 42%; height: .4rem; border-radius: 4px 8px 0 0; background: var(--manila) }
.folder:hover { translate: 0 -3px }
.folder[aria-current] { --manila: #ffdf87 }
small { font-size: .8rem; color: #5c503b }
.plea { margin-bottom: .2rem; font-size: .85rem; font-style: italic; font-weight: 400; white-space: normal }
.plea::first-letter { text-transform: uppercase }

.award {
  display: flex;
  align-items: center;
  align-self: end;
  gap: .2rem;
  margin-top: auto;
  padding: .05rem .3rem;
  rotate: -4deg;
  font: 700 .7rem var(--font-typed);
  text-transform: uppercase;
  color: #14593e;
  border: 2px solid;
  border-radius: 3px;
}
.star { width: .7rem; height: .7rem; fill: currentColor }

@media (width < 40rem) { .drawer { grid-template-columns: 1fr 1fr } }

/* Stet's look lets the current folder keep its manila, so it needs its ink too. */
@media (forced-colors: active) { .folder[aria-current] { color: var(--ink) } }
