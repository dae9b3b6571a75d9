.opponent { display: grid; grid-template: 100% / 5.5rem 1fr; align-items: center; gap: .8rem }
.opponent > div { display: grid; align-content: safe center; height: 100% }
svg { width: 100%; height: auto; filter: drop-shadow(0 4px 8px #0007) }
.line { fill: none; stroke-width: 1.6; stroke-linecap: round; transition: d .4s }
.brows { stroke-width: 3.2 }
.sweat { animation: trickle 1.5s ease-out }
h2.typed { margin-bottom: .25rem; color: var(--brass) }
q { display: block; font-style: italic; line-height: 1.28 }

@keyframes trickle { from { translate: 0 -7px; opacity: 0 } }

@media (width < 46rem) {
  .opponent { grid-template-columns: 3rem 1fr; gap: .6rem; font-size: .92rem }
  h2.typed { display: none }
}
