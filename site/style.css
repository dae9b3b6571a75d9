@import "stet/look";

@palette { color: #1f6b52; gray: warm }

:root {
  --font-sans: "Iowan Old Style", "Palatino Linotype", Palatino, "Liberation Serif", Georgia, serif;
  --font-heading: var(--font-sans);
  --font-typed: "Courier Prime", "Courier New", "Liberation Mono", monospace;
  --font-size: 1rem;
  --radius: 4px;

  --baize: #14302a;
  --paper: #f7efdc;
  --paper-edge: #d9cba8;
  --ink: #2b2419;
  --faded-ink: #6f6450;
  --brass: #e6c374;
  --lift: 0 1px 2px #0006, 0 8px 20px #0004;

  color-scheme: light;
  background: var(--baize);
}

body {
  min-height: 100dvh;
  background:
    repeating-linear-gradient(45deg, #ffffff04 0 1px, transparent 1px 4px),
    radial-gradient(ellipse at 50% 40%, #2a5648, var(--baize) 75%);
}

/* Anything that belongs to a wax or a side takes its colors from one of these classes. The player is
   green at either desk. */
.wax-red { --wax: #b8362d; --wax-dark: #7c1d18; --wax-light: #f8cfc4 }
.wax-gold { --wax: #d29a22; --wax-dark: #7d560b; --wax-light: #fff3cf }
.wax-blue { --wax: #3467b0; --wax-dark: #1c3c6e; --wax-light: #d3e3fb }
.by-ink, .at-keys .by-keys { --side-color: #1b7552; --side-light: #8fe3bb }
.by-keys, .at-keys .by-ink { --side-color: #77398c; --side-light: #dcaef0 }

.paper { padding: 1rem; border-radius: 3px; background: var(--paper); color: var(--ink); box-shadow: var(--lift), inset 0 0 2.5rem #b9a06a30 }
.paper button:not(.plain, .primary, .ghost) { background: #e9dab2 }
.paper button:not(.plain, .primary):enabled:hover { background: #dfcb98 }
.typed { margin: 0; font: 700 .78rem var(--font-typed); letter-spacing: .1em; text-transform: uppercase; color: var(--faded-ink) }

@media (prefers-reduced-motion: reduce) {
  *, ::before, ::after { animation: none !important; transition: none !important }
}
