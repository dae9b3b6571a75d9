.office { max-width: 104rem; margin-inline: auto; padding: 0 1.25rem 1rem; background: none; color: var(--paper) }

header { display: flex; flex-wrap: wrap; align-items: center; justify-content: space-between; gap: .5rem 1rem; padding-block: .7rem; margin-bottom: .9rem; border-bottom: 3px double #e6c37455 }
h1 { margin: 0; font-size: clamp(1.15rem, 2.2vw, 1.7rem); font-weight: 700; letter-spacing: .1em; text-transform: uppercase; color: var(--brass) }
h1 em { font-weight: 400; letter-spacing: 0; text-transform: none; color: var(--paper) }

/* The board is about square, and takes as much of the window's height as it can. */
main {
  display: grid;
  grid-template: "left middle right" / minmax(14rem, 1fr) minmax(0, max(34rem, 100dvh - 6rem)) minmax(18rem, 1.15fr);
  gap: 1.25rem;
  align-items: start;
}
.middle { grid-area: middle; position: relative }
.left { grid-area: left }
.right { grid-area: right }
.left, .right { display: grid; grid-template-columns: minmax(0, 1fr); gap: 1rem }
