.review { width: min(30rem, 100% - 2rem); max-width: none }
.review[open] { display: flex; flex-direction: column; gap: 12px }
.review.has-changes { width: min(72rem, 100% - 2rem); height: min(46rem, 100% - 2rem); max-height: none }
.review :is(h2, h3, p), .review > :is(header, footer) { margin: 0 }
.review > header { display: flex; flex-wrap: wrap; align-items: baseline; gap: 0 16px }
.review h2 { outline: none }
.review > footer { display: flex; justify-content: end; gap: 8px }

.review-body { display: grid; flex: 1; grid-template: minmax(0, 1fr) / 17rem minmax(0, 1fr); gap: 20px; min-height: 0 }

.outcome { display: flex; flex-direction: column; gap: 8px; overflow-y: auto; border-radius: var(--radius) }
.changed-findings { flex: none }
.changed-shelves { flex: 1 0 auto }
.shelf { flex: 1 }
.figures { font-variant-numeric: tabular-nums; white-space: nowrap }
.foreseen li { justify-content: start }

.groups { display: flex; flex-direction: column; gap: 10px }
.group-bar { display: flex; flex-wrap: wrap; align-items: center; justify-content: space-between; gap: 4px 16px }
.group { display: flex; flex: 1; flex-direction: column; gap: 8px; min-height: 0; margin: 0; padding: 0 }

@media (max-width: 899px) {
  .review.has-changes { width: calc(100% - 1rem); height: calc(100% - 1rem); padding: 14px }

  /* A table reaches 10px past its box on each side. */
  .review-body { display: block; margin-inline: -10px; padding-inline: 10px; overflow-y: auto }

  /* However long these lists are, they leave room for the groups' counts. */
  .changed-findings, .changed-shelves { max-height: max(22dvh, 8rem) }
  .groups { height: max(100%, 22rem); margin-top: 12px }
}
