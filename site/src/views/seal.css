.seal { color: var(--wax-light); filter: drop-shadow(0 1px 1.5px #0008) }
.puddle { fill: var(--wax); stroke: var(--wax-dark); stroke-width: 1.5 }
.glint { fill: none; stroke: var(--wax-light); stroke-width: 3; opacity: .55 }
.well { fill: color-mix(in srgb, var(--wax) 65%, var(--wax-dark)); stroke: var(--wax-dark); stroke-width: 3 }
