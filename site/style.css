@import "stet/look";

@palette { color: #1d6b53; gray: warm }

:root {
  --radius: 10px;
  --font-size: 15px;
  --font-heading: "Iowan Old Style", Charter, "Palatino Linotype", Cambria, "Liberation Serif", serif;
  --paper: light-dark(#f6f1e6, #141613);
  --sheet: light-dark(#fffdf8, #1e211d);
  --rule: light-dark(#e5ddca, #353a33);
  --free: light-dark(#4fa583, #4aa17f);
  --spread: light-dark(#efc15a, #c99d3d);
  --spent: light-dark(#c9c0ac, #5d6157);
  --bill: light-dark(#b0502c, #f0a07e);
  --secondary: light-dark(#efe8d6, #2a2e28);
}

html, body { background: var(--paper) }

/* Everything is spaced by the gaps of its grid. */
:where(main) :where(h1, h2, p) { margin: 0 }

h1, h2 { font-family: var(--font-heading); font-weight: 600; letter-spacing: -0.01em }
h2 { font-size: 1.35rem }

.panel {
  display: grid;
  grid-template-columns: minmax(0, 1fr);
  align-content: start;
  gap: 0.875rem;
  padding: clamp(1rem, 3vw, 1.5rem);
  border: 1px solid var(--rule);
  border-radius: 18px;
  background: var(--sheet);
}

.panel > header {
  display: flex;
  flex-wrap: wrap;
  align-items: center;
  justify-content: space-between;
  gap: 0.25rem 1rem;
}

.nudge { border-color: var(--spread); background: color-mix(in oklab, var(--spread) 16%, var(--sheet)) }

.pair {
  display: grid;
  grid-template-columns: repeat(auto-fit, minmax(10rem, 1fr));
  align-items: start;
  gap: 1rem;
}

.money { font-variant-numeric: tabular-nums; font-weight: 600; white-space: nowrap }

@media (prefers-reduced-motion: reduce) {
  * { transition: none !important; animation: none !important }
}

.rows { margin: 0; padding: 0 }
.rows:empty { display: none }
.rows > li { display: flex; align-items: center; gap: 0.75rem; padding-block: 0.625rem }
.rows > li + li { border-top: 1px solid var(--rule) }
.rows > li > div { display: grid; flex: 1; min-width: 0; overflow-wrap: anywhere }
.rows small { color: var(--muted-foreground) }
.rows .late { color: var(--bill); font-weight: 600 }

.chips { display: flex; flex-wrap: wrap; align-items: center; gap: 0.375rem; font-size: 0.875rem }

.chip {
  max-width: 100%;
  padding: 0.3rem 0.75rem;
  border: 1px solid var(--rule);
  border-radius: 1rem;
  background: var(--paper);
  white-space: normal;
  text-align: start;
}
.chip:hover { border-color: var(--free) }
.chip[aria-pressed="true"] { border-color: transparent; background: var(--primary); color: var(--primary-foreground) }

dialog { background: var(--sheet) }
dialog .aside { margin-inline-end: auto; color: var(--bill) }

/* A long name mustn't push Undo off a phone's screen. */
.toast { overflow-wrap: anywhere }
