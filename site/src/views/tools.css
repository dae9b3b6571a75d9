footer { display: grid; grid-template-columns: 1fr 1fr; gap: .15rem; padding-top: .5rem; border-top: 1px solid var(--paper-edge) }
.ghost { justify-content: start; padding-inline: .4rem; font-size: .95rem }
.pencil { grid-column: 1 / -1; display: flex; flex-wrap: wrap; gap: .3rem; margin-bottom: .2rem }
.pencil button { flex: auto; padding-inline: .4rem; font-size: 1rem }
