.evening { gap: 0.375rem; padding-block: 1rem }

label { font-weight: 600 }

p { overflow-wrap: anywhere }
p:empty { display: none }

.warning { color: var(--bill); font-weight: 600 }
