svg { display: block; width: 100%; height: auto; overflow: visible; color: var(--wax-dark) }
.slates { fill: var(--wax-dark) }
.skyline { fill: var(--wax); stroke: var(--wax-dark); stroke-width: .6; stroke-linejoin: round }
.cornice { fill: var(--paper-edge) }
.medallion { fill: var(--paper); stroke: var(--wax-dark); stroke-width: .8 }
