.mark { display: inline-grid; place-items: center; flex: none; width: 1.3em; height: 1.3em; border-radius: 50% }
.mark.sealed { background: var(--wax); color: #fff; box-shadow: inset 0 0 0 1px var(--wax-dark) }
.sign { width: .95em; height: .95em; stroke-width: 2.8 }

.dot {
  display: inline-block;
  width: .76em;
  height: .76em;
  border-radius: 50%;
  background: var(--wax);
  border: 1px solid var(--wax-dark);
}
.dot.bare { background: #fffdf6; border: 1.5px solid var(--ink) }

/* Forced colors would leave every sign hollow. Here a referral is a solid disk, and each wax has a
   shape of its own, as well as the color that it shares with its roofs and seals. */
@media (forced-colors: active) {
  .mark.sealed, .dot { forced-color-adjust: none }
  .mark.sealed { background: CanvasText; color: Canvas; box-shadow: none }
  .dot { border-color: CanvasText }
  .dot.bare { background: Canvas; border-color: CanvasText }
  .dot.wax-red { border-radius: 0 }
  .dot.wax-gold { border-radius: 0; rotate: 45deg; scale: .85 }
  .dot.wax-blue { border: 0; border-radius: 0; clip-path: polygon(50% 0, 100% 100%, 0 100%); background: color-mix(in srgb, var(--wax) 70%, CanvasText); scale: 1.15 }
}
