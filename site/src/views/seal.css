.seal { color: var(--wax-light); filter: drop-shadow(0 1px 1.5px #0008) }
.puddle { fill: var(--wax); stroke: var(--wax-dark); stroke-width: 1.5 }
.glint { fill: none; stroke: var(--wax-light); stroke-width: 3; opacity: .55 }
.well { fill: color-mix(in srgb, var(--wax) 65%, var(--wax-dark)); stroke: var(--wax-dark); stroke-width: 3 }

.great { align-self: center; width: 7rem; height: auto; color: var(--brass); filter: drop-shadow(0 2px 3px #0006); animation: bestow .6s .6s cubic-bezier(.3, 1.5, .6, 1) backwards }
.ribbon { fill: var(--side-color) }
.wafer { fill: var(--brass); stroke: #a87a1c; stroke-linejoin: round }
.beads { fill: none; stroke: var(--brass); stroke-width: 2; stroke-linecap: round; stroke-dasharray: 0 5.01 }

@keyframes bestow { from { scale: 0; rotate: -90deg } }
