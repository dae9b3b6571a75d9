.challenge { width: min(36rem, 100vw - 1.5rem); max-width: none }
h2 { outline: none }
form { max-width: none }
p { margin: 0; font-size: .9rem; color: var(--faded-ink) }
.refusal { font-weight: 700; color: #7c1d18 }

fieldset { display: grid; grid-template-columns: repeat(4, 1fr); gap: .5rem; margin: 0; padding: 0; border: 0 }
legend.typed { margin-bottom: .4rem; padding: 0 }
.candidate { position: relative; display: grid; grid-template-columns: 1fr; justify-items: center; align-content: start; gap: .15rem; margin: 0; padding: .5rem .3rem; text-align: center; line-height: 1.15; background: #fffcf2; border: 1px solid #b5a57e; border-radius: 4px; cursor: pointer }
.candidate:has(:checked) { border-color: var(--primary); box-shadow: 0 0 0 2px var(--primary) }
.candidate > * { grid-column: 1 }
.candidate input { position: absolute; top: .4rem; left: .4rem; margin: 0 }
.candidate span { width: 3.8rem }

.papers { display: grid; grid-template-columns: 3fr 2fr; gap: .5rem }
.papers input, select { width: 100%; min-width: 0 }

@media (width < 34rem) {
  fieldset { grid-template-columns: 1fr 1fr }
  .candidate span { width: 2.6rem }
}
