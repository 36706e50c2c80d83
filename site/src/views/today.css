.today, .column { display: grid; grid-template-columns: minmax(0, 1fr); align-content: start; gap: 1rem }

@media (min-width: 56rem) {
  .today { grid-template-columns: minmax(0, 1fr) 23rem }
}
