.record { padding: .4rem; text-align: center; border: 3px double var(--paper-edge) }
dl { display: grid; grid-template-columns: repeat(3, 1fr); gap: 0; margin: .2rem 0 0 }
dl > div { display: flex; justify-content: center; align-items: baseline; gap: .35rem }
dt, small { font-size: .9rem; color: var(--faded-ink) }
dd { margin: 0; font-size: 1.15rem; font-weight: 700 }
