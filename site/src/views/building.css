/* Sizes are in hundredths of the board's width, so that it scales as one picture. */
.building { position: relative; min-width: 0; padding: .3cqw 1cqw; font-size: 2.05cqw; line-height: 1; color: var(--ink) }

.front { margin-inline: .5cqw; background: #e9dfc6; box-shadow: var(--lift); transition: background .4s, box-shadow .4s }
[aria-current] .front { background: #fffaec; box-shadow: 0 0 0 .35cqw var(--brass), 0 0 5cqw .6cqw #ffd97a80 }
.destination .front { background: #f1fff3; box-shadow: 0 0 0 .35cqw #8fe3bb, 0 0 4cqw #8fe3bb80 }

h2 {
  margin: 0;
  font-size: 1.15em;
  font-weight: 700;
  line-height: 1;
  padding-block: .34em;
  letter-spacing: .06em;
  text-align: center;
  text-transform: uppercase;
  color: var(--wax-dark);
}
h2 small { font-size: .76em; font-style: italic; font-weight: 400; letter-spacing: 0; line-height: 1; text-transform: none; color: inherit }

.option {
  display: flex;
  align-items: center;
  gap: .25em;
  width: 100%;
  height: 1.92em;
  min-height: 0;
  padding: 0 0 0 .3em;
  font: inherit;
  text-align: left;
  opacity: 1;
  cursor: default;
  border-radius: 0;
  border-top: 1px solid #2b241920;
  white-space: nowrap;
  color: var(--faded-ink);
}
.option.applies { color: var(--ink) }
.option:enabled { cursor: pointer; background: #ffe9ab80 }
.option:enabled:hover { background: #ffdc7d }
.words { flex: 1; min-width: 0 }
.applies .words { font-weight: 700 }
.verb { font-size: .92em; font-weight: 400 }
.option.spent { background: repeating-linear-gradient(-50deg, #2b241924 0 1px, transparent 1px 5px) }
.spent .words { font-weight: 400; text-decoration: line-through 2px }
.spent > :global(*) { opacity: .38; filter: grayscale(1) }

.conditions { display: flex; align-self: stretch }
.conditions > span { display: grid; place-items: center; width: 1.14em; opacity: .6; transition: background .3s, opacity .3s }
.conditions > .top { background: #2b241926; opacity: 1 }

.awaited { position: absolute; top: 4.2cqw; left: 2cqw; display: flex; gap: .15em }
.awaited span { display: flex; align-items: center; gap: .1em; padding: .18em .4em; font-weight: 700; color: var(--wax-dark); background: var(--wax-light); border: 1px solid; border-radius: 1em; box-shadow: 0 1px 3px #0008 }
.back { width: .85em; height: .85em; stroke-width: 3 }

.steps { height: 1.3em; margin: 0; background: repeating-linear-gradient(#c9bb98 0 .36em, #9c8f70 .36em .434em); clip-path: polygon(2% 0, 98% 0, 100% 100%, 0 100%) }
.desk { display: grid; place-items: center; background: var(--side-color); color: #fff; font-weight: 700; font-variant: small-caps; letter-spacing: .06em }

@container (width < 520px) {
  .building { padding: 1.4cqw .5cqw .4cqw; font-size: 3.1cqw }
  h2 small, .verb { position: absolute; clip-path: inset(50%); width: 1px; overflow: hidden }
  .option { height: 1.7em }
  .desk { letter-spacing: 0 }
}

@media (forced-colors: active) {
  .conditions > span { opacity: 1 }
  .conditions > .top { forced-color-adjust: none; background: color-mix(in srgb, CanvasText 30%, Canvas); box-shadow: inset 1px 0 CanvasText, inset -1px 0 CanvasText }
}
