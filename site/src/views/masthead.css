header { display: flex; flex-wrap: wrap; align-items: center; justify-content: space-between; gap: .5rem 1rem; padding-block: .7rem; margin-bottom: .9rem; border-bottom: 3px double #e6c37455 }
h1 { margin: 0; font-size: clamp(1.15rem, 2.2vw, 1.7rem); font-weight: 700; letter-spacing: .1em; text-transform: uppercase; color: var(--brass) }
h1 em { font-weight: 400; letter-spacing: 0; text-transform: none; color: var(--paper) }

.buttons { display: flex; gap: .4rem }
button { font-size: 1rem; color: var(--paper); background: #0002; border-color: #e6c37455 }
button:hover { background: #ffffff1c }
small { color: var(--brass) }

.trays { flex: 1 1 14rem; justify-content: center; gap: .2rem; min-width: 0; border: 0; box-shadow: none }
.trays :global([role=tab]) { flex: 0 1 auto; display: block; min-width: 0; min-height: 2rem; height: auto; margin: 0; padding: 0 .6rem; overflow: hidden; text-overflow: ellipsis; font-size: .95rem; color: var(--paper); border: 0; border-radius: 4px; box-shadow: none }
.trays :global([role=tab]::after) { display: none }
.trays :global([role=tab][aria-selected=true]) { color: var(--ink); background: var(--brass) }

/* The tabs go on two lines between the title and the buttons, or else have a row of their own. */
@media (width >= 72rem) {
  .trays :global([role=tab]) { line-height: 1 }
  i { display: block; font-size: .8rem }
}
@media (width < 72rem) { .trays { flex-basis: 100%; order: 1 } }

@media (width < 46rem) {
  header { gap: .3rem; margin-bottom: .4rem; padding-block: .35rem }
  h1 { flex: 1 1 0; font-size: .95rem; letter-spacing: .02em }
  .buttons { gap: .2rem }
  button span, small { position: absolute; clip-path: inset(50%); width: 1px; overflow: hidden }
}
