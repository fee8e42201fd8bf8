.outline { background: var(--sidebar) }
.outline-rows { flex: 1; min-height: 0; padding: 0 6px 8px; border: 0; background: none }

.row-text { display: flex; flex: 1; align-items: center; gap: 6px; min-width: 0 }
.name, .condition { overflow: hidden; text-overflow: ellipsis; white-space: nowrap }
.condition { flex: 1 1 0; color: var(--muted-foreground); font-size: 0.85em }
.count { min-width: 3ch; text-align: end; font-variant-numeric: tabular-nums }

.outline-row { user-select: none }
.outline-row[data-move="moving"] { outline: 1px dashed var(--input); outline-offset: -2px }
.outline-row[data-move="next"] { border-radius: 0; box-shadow: inset 0 2px var(--ring) }
.outline-row[data-move="parent"] { background: var(--selected); box-shadow: inset 0 0 0 2px var(--ring) }
.on-route .name { color: var(--primary-text); font-weight: 700 }
