.conclusion { margin-top: .8rem; padding-top: .7rem; border-top: 1px solid var(--paper-edge); font-style: italic }
.caveat { font-weight: 700; color: #7c1d18 }
