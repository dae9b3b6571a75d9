.arrow { position: absolute; inset: 0; width: 100%; height: 100%; overflow: visible; pointer-events: none; fill: none; stroke-linecap: round }
.shadow { stroke: #10261fd0; stroke-width: 3 }
.dashes { stroke: var(--side-light); stroke-width: 1.5; stroke-dasharray: 3 3.5; animation: march .5s linear infinite }
rect { fill: var(--side-color); stroke: var(--side-light); stroke-dasharray: 2 2 }

@keyframes march { to { stroke-dashoffset: -6.5 } }
