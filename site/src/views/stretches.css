section { margin-top: 1rem }

ol {
  display: grid;
  grid-template-columns: repeat(auto-fit, minmax(14rem, 1fr));
  gap: 1.5rem 2rem;
  margin: 0;
  padding: 0;
}

li { display: grid; gap: 0.3rem }
small { color: var(--muted-foreground) }
strong { font: 600 1.6rem var(--font-heading) }
.short { color: var(--bill) }

.pay { overflow: hidden; height: 0.625rem; border-radius: 1rem; background: var(--free) }
.bills { height: 100%; background: var(--bill) }
