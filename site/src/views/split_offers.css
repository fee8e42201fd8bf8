.offer { padding: 8px 6px 6px 12px; border: 1px solid var(--border); border-radius: var(--radius); background: var(--card) }
.offer:hover { border-color: var(--input) }
.offer header { display: flex; align-items: center; justify-content: space-between; padding-inline-end: 2px }

.offer ul { margin: 6px 0 0; padding: 0; list-style: none }
.offer li { display: grid; grid-template-columns: 6.5rem 1fr 4.5ch 26px; align-items: center; gap: 6px; min-height: 24px }
.offer li button { width: 24px; min-width: 0; height: 24px; min-height: 0; padding: 0; color: var(--muted-foreground) }

.label { overflow: hidden; text-overflow: ellipsis; white-space: nowrap }
.length { height: 8px; border-radius: 4px; background: var(--chart-1) }
.rest .label { color: var(--muted-foreground) }
.rest .length { background: var(--input) }
.promised { text-align: end; font-variant-numeric: tabular-nums }
.promised.over { color: var(--warning); font-weight: 700 }
