.board { position: relative; display: grid; grid-template: repeat(3, 1fr) / repeat(3, 1fr); container-type: inline-size }

/* The token is as large as a ministry's cell, so moving it by 100% takes it next door. */
.token { position: absolute; top: 0; left: 0; width: calc(100% / 3); height: calc(100% / 3); pointer-events: none; transition: translate .6s cubic-bezier(.5, 0, .2, 1) }
.leaf { position: absolute; top: .6cqw; right: 2cqw; width: 7.4cqw; rotate: 7deg; filter: drop-shadow(0 .5cqw .6cqw #0009) }
.leaf > svg { display: block; width: 100%; height: auto }
.sheet { fill: #fffdf4; stroke: #a8976e }
.writing { fill: none; stroke: #8b7c5c; stroke-width: 1.4; stroke-linecap: round }
.leaf > .stacked { position: absolute; left: 14%; width: 72%; animation: press .35s ease-out }

@keyframes press { from { scale: 2.4; opacity: 0 } }

/* The stamp comes down once the token has arrived, on the middle row, which has no desk. */
.verdict {
  position: absolute;
  top: 50%;
  left: 50%;
  margin: 0;
  padding: .1em .4em;
  translate: -50% -50%;
  rotate: -7deg;
  font: 700 8.5cqw / 1.15 var(--font-typed);
  letter-spacing: .1em;
  text-transform: uppercase;
  color: var(--side-color, #5d5546);
  background: #fffaecf0;
  border: .14em double;
  border-radius: .12em;
  box-shadow: 0 0 0 .1em #fffaecf0, 0 1.5cqw 5cqw #000a;
  pointer-events: none;
  animation: press .25s .55s ease-in backwards;
}
