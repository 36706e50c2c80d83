form { max-width: none }

.line { display: flex; gap: 0.5rem }
.line input { flex: 1; min-width: 0; height: 3.25rem; padding-inline: 1rem; font-size: 1.1875rem }
.line button { height: 3.25rem; padding-inline: 1.375rem; font-size: 1rem }

#reading { display: grid; gap: 0.625rem; overflow-wrap: anywhere }

.preview { display: flex; flex-wrap: wrap; justify-content: space-between; gap: 0 1rem }
#effect { color: var(--primary-text); font-weight: 600 }

.refused :global(.question) { color: var(--bill); font-weight: 600 }
