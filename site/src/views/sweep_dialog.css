.sweep { width: min(32rem, 100% - 2rem); max-width: none; max-height: min(46rem, 100% - 2rem) }
.sweep[open] { display: flex; flex-direction: column; gap: 12px }
.sweep :is(h2, h3, p), .sweep > footer { margin: 0 }
.sweep h2 { outline: none }
.sweep > footer { display: flex; justify-content: end; gap: 8px }

.sweep ul { display: grid; gap: 6px; margin: 0; padding: 0; list-style: none }
.sweep ul:empty { display: none }
.sweep small { display: block }
