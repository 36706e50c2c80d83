.welcome {
  display: grid;
  grid-template-columns: repeat(auto-fit, minmax(min(22rem, 100%), 1fr));
  align-items: center;
  gap: 2rem 4rem;
  padding-block: clamp(0rem, 6vw - 1rem, 5rem);
}

.pitch { display: grid; justify-items: start; gap: 1.75rem }
.pitch button { min-height: 2.75rem; padding-inline: 1.125rem }

h1 { font-size: clamp(2.5rem, 6vw, 4.25rem); line-height: 1.02 }
em { color: var(--primary-text) }

ul { display: grid; gap: 0.875rem; margin: 0; padding: 0; font-size: 1.0625rem }
li { display: flex; align-items: center; gap: 0.75rem }
li :global(svg) { flex: none; color: var(--primary-text) }
q { font-weight: 600 }

form { max-width: none; box-shadow: 0 24px 48px -28px #3a2f1055 }
form button { width: 100%; min-height: 2.75rem }
