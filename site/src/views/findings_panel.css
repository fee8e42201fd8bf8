.findings { display: grid; gap: 6px; margin: 0; padding: 0; list-style: none }

.finding {
  display: grid;
  grid-template-columns: auto 1fr;
  align-items: center;
  gap: 2px 10px;
  width: 100%;
  padding: 9px 12px;
  border: 1px solid var(--border);
  border-radius: var(--radius);
  background: var(--card);
  text-align: start;
  white-space: normal;
}
.finding:hover { border-color: var(--input) }
.finding small { grid-column: 2; color: var(--muted-foreground) }

.all-clear {
  display: flex;
  align-items: center;
  gap: 8px;
  padding: 14px;
  border-radius: var(--radius);
  background: var(--success-soft);
  color: var(--success);
}

.limit-field { display: flex; align-items: center; justify-content: space-between; gap: 12px }
.limit-field input { width: 5.5rem; text-align: end }
