form { max-width: none }

.line { display: flex; gap: 0.5rem }
.line input { flex: 1; min-width: 0; height: 3.25rem; padding-inline: 1rem; font-size: 1.1875rem }
.line button { height: 3.25rem; padding-inline: 1.375rem; font-size: 1rem }

#reading { display: grid; gap: 0.625rem; overflow-wrap: anywhere }

.preview { display: flex; flex-wrap: wrap; justify-content: space-between; gap: 0 1rem }
#effect { color: var(--primary-text); font-weight: 600 }

.refused :global(.question) { color: var(--bill); font-weight: 600 }

.chips { display: flex; flex-wrap: wrap; align-items: center; gap: 0.375rem; font-size: 0.875rem }

.chip {
  max-width: 100%;
  padding: 0.3rem 0.75rem;
  border: 1px solid var(--rule);
  border-radius: 1rem;
  background: var(--paper);
  white-space: normal;
  text-align: start;
}
.chip:hover { border-color: var(--free) }
.chip[aria-pressed="true"] { border-color: transparent; background: var(--primary); color: var(--primary-foreground) }

/* One tap spends money, so these are big enough for a thumb. */
.usual { min-height: 2.75rem; padding-inline: 1rem; border-radius: 1.375rem; font-size: 1rem; touch-action: manipulation }
