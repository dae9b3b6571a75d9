.petition { padding: 1.4rem 1.25rem; rotate: -.7deg; outline: 1px solid var(--paper-edge); outline-offset: -7px; text-align: center }
h2 { margin: .2rem 0 .4rem; font-size: 1.7rem; font-weight: 700 }
.plea { margin: 0; font-size: 1.08rem; font-style: italic; line-height: 1.35; text-wrap: balance }
.par { margin: .6rem 0 0; font-size: .9rem; color: var(--faded-ink) }
h3.typed { margin: .9rem 0 .7rem; padding-top: .9rem; border-top: 3px double var(--paper-edge); letter-spacing: .02em }

/* The background is the red tape on which the seals hang. */
.seals { margin: 0; padding: 0; list-style: none; text-align: left; background: linear-gradient(90deg, #8c2a24 12%, #d9776a 12% 88%, #8c2a24 88%) 1.35rem 0 / 1.3rem 100% no-repeat }
li, .room { display: grid; grid-template-columns: 4rem 1fr; align-items: center; gap: .5rem; line-height: 1.2 }
li { height: 2.7rem; grid-template-rows: 100%; color: var(--faded-ink); transition: height .3s }
li.top { height: 4.3rem; color: var(--ink) }
li:not(.top) strong { font-weight: 400 }
li small { display: block; font-size: .85rem; color: var(--faded-ink) }
.wax { justify-self: center; width: 2.9rem; transition: width .3s; animation: seal-down .35s ease-out }
.top .wax { width: 4rem }

.room { margin: .2rem 0 0; font-size: .9rem; text-align: left; color: var(--faded-ink) }
.ring { display: grid; place-items: center; justify-self: center; width: 3.2rem; height: 3.2rem; border: 1.5px dashed; border-radius: 50%; font-style: italic }

@keyframes seal-down { from { scale: 2.2; opacity: 0 } 70% { scale: .92 } }

@media (width < 46rem) { .petition { rotate: none } }
