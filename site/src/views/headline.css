.headline {
  --sky: #17493b;
  --glow: #2f7d5f;
  --ground: #0f352b;
  overflow: hidden;
  border-radius: 22px;
  color: #fdf8ec;
  background: var(--ground);
  container-type: inline-size;
}

.over { --sky: #2b2a52; --glow: #7a4a62; --ground: #1e1d3c }
.short { --sky: #6b2418; --glow: #9c4426; --ground: #4d1910 }

.sky {
  position: relative;
  isolation: isolate;
  overflow: hidden;
  padding: 5cqi 5cqi 4.5cqi;
  background: radial-gradient(70% 130% at 86% 100%, var(--glow), var(--sky));
}

.sun {
  position: absolute;
  z-index: -1;
  inset: auto 5cqi 2cqi auto;
  width: 19cqi;
  aspect-ratio: 1;
  border-radius: 50%;
  background: linear-gradient(#f8dc8c, #efae4b);
  box-shadow: 0 0 0 2.5cqi #f3c96918, 0 0 0 6cqi #f3c9690d;
  transition: translate 900ms ease-in-out;
}

h1 { color: inherit; font-size: 1.35rem; font-style: italic; font-weight: 400 }

#left-today { font: 600 min(19cqi, 7rem, 130cqi / var(--length)) / 1.1 var(--font-heading); letter-spacing: -0.03em; overflow-wrap: anywhere }
#explanation { max-width: 68cqi; margin-top: 0.25rem }

/* On a phone this takes one line or two. A tap changes it, and mustn't move the usuals below. */
@media (max-width: 30rem) {
  #explanation { min-height: 2lh }
}

dl { display: flex; flex-wrap: wrap; gap: 0.5rem 8cqi; margin: 0; padding: 0.875rem 5cqi }
dl div { display: block }
dt { color: #fdf8ecb8; font-size: 0.8125rem }
dd { margin: 0; font-size: 1.0625rem; font-weight: 600 }
