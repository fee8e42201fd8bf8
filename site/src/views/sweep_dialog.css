.sweep { width: min(32rem, 100% - 2rem); max-width: none; max-height: min(46rem, 100% - 2rem) }
.sweep[open] { display: flex; flex-direction: column; gap: 12px }
.sweep :is(h2, h3, p), .sweep > footer { margin: 0 }
.sweep h2 { outline: none }
.sweep > footer { display: flex; justify-content: end; gap: 8px }

.sweep-lists { display: grid; gap: 8px; min-height: 0; padding: 12px 14px; overflow-y: auto; border-radius: var(--radius); background: var(--sidebar); overflow-wrap: anywhere }
.sweep-lists h3 { font-size: 1rem }
.sweep-lists h3:not(:first-child) { margin-top: 10px }
.sweep-lists ul { display: grid; gap: 6px; margin: 0; padding: 0; list-style: none }
.sweep-lists ul:empty { display: none }
.sweep-lists small { display: block }
