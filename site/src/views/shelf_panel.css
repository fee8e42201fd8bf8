.asks { display: grid; gap: 6px }

.counts { display: flex; gap: 24px; margin: 0 }
.counts dd { margin: 0; font: 600 1.7rem/1.1 var(--font-heading) }
.counts dt { color: var(--muted-foreground); font-size: 0.9em; font-weight: 400 }
