.mark { display: inline-grid; place-items: center; flex: none; width: 1.3em; height: 1.3em; border-radius: 50% }
.mark.sealed { background: var(--wax); color: #fff; box-shadow: inset 0 0 0 1px var(--wax-dark) }
.sign { width: .95em; height: .95em; stroke-width: 2.8 }

.dot {
  display: inline-block;
  width: .76em;
  height: .76em;
  border-radius: 50%;
  background: var(--wax);
  border: 1px solid var(--wax-dark);
}
.dot.bare { background: #fffdf6; border: 1.5px solid var(--ink) }
