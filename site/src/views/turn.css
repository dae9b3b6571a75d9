.turn { outline: none }

.business { display: flex; flex-direction: column; gap: .5rem }
.business > :global(*) { flex: none }

h2 { margin: 0 0 .15rem; font-size: 1.2rem; font-weight: 700; text-wrap: wrap }

.choice {
  display: grid;
  grid-template-columns: auto 1fr auto;
  align-items: center;
  gap: .1rem .5rem;
  padding: .55rem .65rem;
  font-size: 1.1rem;
  text-align: left;
  white-space: normal;
  background: #fffcf2;
  border: 1px solid #b5a57e;
  border-radius: 4px;
  box-shadow: 0 2px 0 var(--paper-edge);
  cursor: pointer;
  animation: arrive .3s ease-out;
}
.choice:hover { background: #ffefbf; border-color: var(--ink) }
.choice small { grid-column: 2 / -1; font-size: .9rem; line-height: 1.25; color: var(--faded-ink) }
.choice.hinted { border-color: var(--primary); box-shadow: 0 0 0 2px var(--primary) }
.choice em { grid-column: 2 / -1; font-size: .9rem; color: var(--primary-text) }

p { margin: 0 0 .3rem; line-height: 1.35 }
.pondered { display: flex; align-items: center; gap: .5rem; margin: 0; padding: .55rem .65rem; font-size: 1.1rem; color: #77398c; border: 1px dashed; border-radius: 4px; animation: arrive .3s ease-out }
.note { font-size: .9rem; font-style: italic }
.sketching { background: repeating-linear-gradient(#eef2f3 0 1.4rem, #dde6ec 1.4rem 1.47rem) }

@keyframes arrive { from { opacity: 0; translate: 0 .4rem } }

@media (width < 46rem) {
  .turn { padding: .6rem }
  .business { gap: .35rem }
  .choice { padding-block: .35rem; font-size: 1rem; line-height: 1.2 }
}
