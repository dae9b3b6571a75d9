/* It's sticky, since a page that's reloaded may open scrolled past it. */
.notice { position: sticky; top: 0; z-index: 1; display: flex; align-items: safe center; gap: .6rem; padding: 0 .6rem; border-left: .35rem solid #b8362d }
p { flex: 1; margin: 0; font-weight: 700; line-height: 1.2; color: #7c1d18 }

@media (width < 46rem) { p { font-size: .92rem } }
