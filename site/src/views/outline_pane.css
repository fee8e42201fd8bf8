.outline { background: var(--sidebar) }
.outline-rows { flex: 1; min-height: 0; padding: 0 6px 8px; border: 0; background: none }

.row-text { display: flex; flex: 1; align-items: center; gap: 6px; min-width: 0 }
.name, .condition { overflow: hidden; text-overflow: ellipsis; white-space: nowrap }
.condition { flex: 1 1 0; color: var(--muted-foreground); font-size: 0.85em }
.count { min-width: 3ch; text-align: end; font-variant-numeric: tabular-nums }
