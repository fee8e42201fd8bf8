.consequences { display: grid; gap: 4px; margin: 0; padding: 0; list-style: none }
.consequences li { display: flex; align-items: center; gap: 8px }

.flow-card { display: grid; gap: 4px; padding: 9px 12px; border: 1px solid var(--border); border-radius: var(--radius); background: var(--card) }
.ends, .ends span { display: flex; flex-wrap: wrap; align-items: center; gap: 0 5px }
.ends strong { margin-inline-start: auto }
.names { color: var(--muted-foreground); font-size: 0.9em; overflow-wrap: anywhere }
