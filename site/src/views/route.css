.route { margin: 0; padding: 0; list-style: none; font-size: .95rem }
li { display: flex; align-items: center; gap: .35rem; min-height: 1.5rem; line-height: 1.1 }
b { color: var(--side-color) }
.penciled { font-style: italic; color: #566470; background: #e4ebee }
.count { flex: none; width: 1.1rem; font: .75rem var(--font-typed); text-align: right; color: var(--faded-ink) }

.brackets { display: flex; align-self: stretch }
.brackets span { width: .55rem; border: 0 solid var(--wax); border-left-width: 3px }
.opens .brackets :last-child { margin-top: .65rem; border-top-width: 3px; border-top-left-radius: 6px }
.closes .brackets :last-child { margin-bottom: .65rem; border-bottom-width: 3px; border-bottom-left-radius: 6px }

.slip { display: flex; flex-direction: column; gap: .2rem }
.slip:has(.scroller) { min-height: 8rem }
header { display: flex; flex-wrap: wrap; justify-content: space-between; align-items: baseline; gap: .2rem .6rem }
p { margin: 0; font-size: .9rem; color: var(--faded-ink) }
.blank, .scroller { width: 100%; padding-top: .4rem; border-top: 1px solid var(--paper-edge) }
.blank { font-style: italic }

/* A reversed column stays scrolled to its end, where the latest move is. */
.scroller { display: flex; flex-direction: column-reverse; overflow-y: auto }
