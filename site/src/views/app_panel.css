.pin-controls { display: flex; gap: 6px }
.pin-controls select { flex: 1; min-width: 0 }

.path { margin: 0; padding: 0; list-style: none }
.path li { display: grid; gap: 5px; margin: 0 0 0 4px; padding: 0 0 14px 14px; border-inline-start: 1px solid var(--input) }
.path li:last-child { padding-bottom: 0; border-color: transparent }

/* The swatch sits on the line that joins the levels. */
.path .place { display: flex; align-items: center; gap: 10px; margin: -2px 0 0 -19px; background: var(--sidebar); font-weight: 600 }

.verdict { display: grid; grid-template-columns: 16px 1fr; gap: 6px }
.verdict :global(svg) { margin-top: 3px }

.path details { margin: 0; padding: 0; border: 0 }
.path summary { padding: 0; color: var(--muted-foreground); font-weight: 400 }
