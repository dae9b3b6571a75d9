.guide { width: min(38rem, 100vw - 1.5rem); max-width: none; line-height: 1.35 }
h2 { outline: none }
.guide p { color: inherit }
ul { display: grid; gap: .4rem; padding: .7rem; list-style: none; background: #fffcf2; border: 1px solid var(--paper-edge) }
li { display: flex; gap: .5rem; margin: 0 }
.dots { display: inline-flex; gap: .15em }
.keys { columns: 2; column-gap: 2rem; font-size: .9rem }

.briefing { display: grid; gap: .5rem; padding: .8rem 1rem; font-size: .95rem; line-height: 1.3; border: 1px solid #e6c37455; border-radius: 3px; background: #0002 }
.briefing p { margin: 0 }
.briefing b { color: var(--brass) }
