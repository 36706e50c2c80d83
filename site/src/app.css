.page { max-width: 72rem; margin-inline: auto; padding: 0 clamp(0.75rem, 3vw, 2rem) 5rem }

header { display: flex; flex-wrap: wrap; align-items: center; gap: 0.5rem 2rem; padding-block: 1rem }

.name { display: flex; align-items: center; gap: 0.625rem; font: 600 1.25rem var(--font-heading) }

.tools { display: flex; align-items: center; min-height: 2.75rem; margin-inline-start: auto }

main { display: grid; grid-template-columns: minmax(0, 1fr); gap: 1rem }

.sample { color: var(--muted-foreground) }

@media (max-width: 44rem) {
  header { gap: 0 0.5rem; padding-block: 0.5rem }
  nav { order: 1; width: 100% }
  nav :global([role="tab"]) { flex: 1; justify-content: center }
}
