.office { max-width: 104rem; margin-inline: auto; padding: 0 1.25rem 1rem; background: none; color: var(--paper) }

/* The board is about square, and takes as much of the window's height as it can. */
main {
  display: grid;
  grid-template: "left middle right" / minmax(14rem, 1fr) minmax(0, max(34rem, 100dvh - 6rem)) minmax(18rem, 1.15fr);
  gap: 1.25rem;
  align-items: start;
}
.middle { grid-area: middle; position: relative }
.middle.sketching { border-radius: .5rem; outline: 2px dashed #dde6ecb0; outline-offset: .3rem; background: #dde6ec26; filter: saturate(.7) }
.left { grid-area: left }
.right { grid-area: right }
.left, .right { display: grid; grid-template-columns: minmax(0, 1fr); gap: 1rem }

/* As the seals pile up, the routing slip gives way to them. */
@media (width >= 68rem) {
  .left { display: flex; flex-direction: column; max-height: max(34rem, 100dvh - 6rem) }
}

@media (width < 68rem) {
  main { grid-template: "middle right" auto "left right" 1fr / minmax(0, 1fr) 18rem }
  .left { grid-template-columns: 1fr 1fr; align-items: start }
}

/* On a phone the choices come straight after the board, so that both can be seen at once. */
@media (width < 46rem) {
  .office { padding-inline: .4rem }
  main { display: flex; flex-direction: column; align-items: stretch; gap: .6rem }
  .left, .right { display: contents }
  .middle { order: -2 }
  main :global(.opponent), main :global(.notice) { order: -3 }
  main :global(.turn) { order: -1 }
  main :global(.petition), main :global(.slip) { order: 1 }
}
