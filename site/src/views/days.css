/* A row holds a week, unless its amounts are too long for that. */
ol {
  display: grid;
  grid-template-columns: repeat(auto-fill, minmax(max(100% / 7 - 0.25rem, var(--amount-width)), 1fr));
  gap: 1rem 0.25rem;
  margin: 0;
  padding: 0;
  font-size: clamp(0.72rem, 2.6vw, 0.875rem);
}

li { display: flex; flex-direction: column; align-items: center; gap: 0.3rem; min-width: 0 }

.day { color: var(--muted-foreground); white-space: nowrap }
[aria-current] .day { color: inherit; font-weight: 700 }
.spent { color: var(--muted-foreground); font-size: 0.9em; line-height: 1.2; text-align: center }

.jar {
  display: flex;
  flex-direction: column;
  justify-content: end;
  overflow: hidden;
  width: min(3.5rem, 88%);
  height: clamp(3.75rem, 12vw, 4.75rem);
  border: 2px solid var(--rule);
  border-top-width: 6px;
  border-radius: 7px 7px 15px 15px;
}

[aria-current] .jar { border-color: var(--primary-text) }
.jar div { flex: none; transition: height 500ms ease-out }

.payday { align-items: center; justify-content: center; border: 2px dashed var(--free); color: var(--primary-text); font-size: 1.25rem }

.free { background: var(--free) }
.used { background: repeating-linear-gradient(135deg, #0000 0 4px, #fff5 4px 6px) var(--spread) }

small {
  overflow: hidden;
  max-width: 100%;
  padding: 0 0.3em;
  border-radius: 5px;
  background: color-mix(in oklab, var(--bill) 12%, var(--sheet));
  color: var(--bill);
  font-size: 0.9em;
  text-overflow: ellipsis;
  white-space: nowrap;
}

.legend { display: flex; gap: 1rem; color: var(--muted-foreground); font-size: 0.8125rem }
.legend i { display: inline-block; width: 0.7rem; height: 0.7rem; margin-inline-end: 0.35rem; border-radius: 3px }
