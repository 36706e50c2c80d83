/* The mask tears the bottom edge, like that of a till receipt. */
.receipt {
  padding-bottom: 2rem;
  border-bottom: 0;
  border-radius: 18px 18px 0 0;
  mask: conic-gradient(from -45deg at bottom, #000 90deg, #0000 0) bottom / 16px 100%;
}

dl { display: grid; grid-template-columns: 1fr; gap: 0.5rem; margin: 0 }
dl div { display: flex; align-items: baseline; gap: 0.5rem }
dt { display: flex; flex: 1; align-items: baseline; gap: 0.5rem; color: inherit; font: inherit }
dt::after { content: ""; flex: 1; border-bottom: 2px dotted var(--rule) }
dd { margin: 0 }

.shortfall { color: var(--bill); font-weight: 600 }

.total {
  margin-top: 0.25rem;
  padding-top: 0.625rem;
  border-top: 3px double var(--spent);
  font-size: 1.125rem;
  font-weight: 600;
}
